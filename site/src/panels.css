.panel {
  --popover: var(--paper);
  width: min(68rem, 100vw - 1rem);
  max-width: none;
  max-height: calc(100dvh - 3rem);
  margin: 1.5rem auto auto;
  background: var(--popover);
}

h2 {
  margin-bottom: 1rem;
  color: var(--oxblood);
  font-size: 1.5rem;
  font-weight: 500;
}

.close {
  position: absolute;
  top: 1.4rem;
  right: 1rem;
  margin: 0;
}

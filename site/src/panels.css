.panel {
  width: min(68rem, 100vw - 1rem);
  max-width: none;
  max-height: calc(100dvh - 3rem);
  margin: 1.5rem auto auto;
  background: var(--paper);
}

h2 {
  color: var(--oxblood);
  font-size: 1.5rem;
  font-weight: 500;
}

.close {
  position: absolute;
  top: 1.4rem;
  right: 1rem;
  margin: 0;
}

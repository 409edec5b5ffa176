.desk {
  display: grid;
  grid-template: auto 1fr / minmax(0, 1fr);
  gap: 0.6rem;
  max-width: 104rem;
  min-height: 100dvh;
  margin: 0 auto;
  padding: 0.6rem 1rem 1rem;
  background: none;
  color: var(--ink);
}

.masthead {
  display: flex;
  flex-wrap: wrap;
  align-items: center;
  gap: 0.2rem 1.25rem;
  color: #cdd6c8;
}

.masthead h1 {
  display: flex;
  align-items: center;
  gap: 0.5rem;
  color: var(--brass);
  font-size: 1.35rem;
  font-weight: 500;
  letter-spacing: 0.02em;
}

.masthead b {
  display: inline-block;
  color: var(--paper);
}

.alert {
  flex-basis: 100%;
}

.behind {
  flex-basis: 100%;
  padding: 0.35rem 0.75rem;
  background: var(--highlight);
  border-radius: 4px;
  color: var(--ink);
}

nav {
  margin-left: auto;
}

nav button {
  color: var(--paper);
  outline-color: var(--brass);
}

nav button:hover {
  background: #fff2;
}

main {
  display: grid;
  grid-template: auto 1fr / 14rem minmax(0, 1fr);
  gap: 0.75rem;
}

@media (width <= 74rem) {
  main {
    grid-template-columns: minmax(0, 1fr);
  }
}

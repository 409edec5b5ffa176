form {
  display: flex;
  flex-wrap: wrap;
  gap: 0.5rem;
}

input {
  flex: 99 1 16rem;
  width: auto;
  height: 2.75rem;
  padding-inline: 0.75rem;
  background: var(--paper-bright);
  font: 1.3rem var(--font-typed);
}

input::placeholder {
  font: italic 1.1rem var(--font-sans);
}

button {
  flex: 1 0 auto;
  height: 2.75rem;
}

.counting {
  min-width: 10.5rem;
}

.counting.excluded {
  background: var(--highlight);
}

.undo {
  min-width: 9rem;
}

@media (width <= 40rem) {
  .counting,
  .undo {
    min-width: 0;
  }
}

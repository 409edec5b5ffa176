.note {
  margin: 0;
  color: var(--red-ink);
  font-size: 0.88rem;
  font-style: italic;
  line-height: 1.15;
}

.note.aside,
.note.routine {
  color: var(--faint-ink);
}

.note b {
  font-weight: 600;
}

p.note {
  rotate: -1.5deg;
}

.summary small {
  margin-left: 0.3rem;
  color: var(--faint-ink);
  font-size: 0.75rem;
  font-style: italic;
}

/* A long search scrolls here, and doesn't stretch the page. */
.earlier {
  flex: 1 1 4rem;
  height: 4rem;
  margin: 0;
  padding: 0 0 0.7rem;
  overflow-y: auto;
  mask-image: linear-gradient(to top, transparent, black 0.8rem);
  list-style: none;
}

.earlier li {
  line-height: 1.25;
}

@media (width <= 56rem) {
  .earlier {
    flex: none;
    height: auto;
  }
}

aside {
  display: flex;
  flex-direction: column;
}

header {
  display: flex;
  align-items: baseline;
  justify-content: space-between;
  padding: 0.8rem 0.75rem 0.5rem;
  border-bottom: 3px double var(--rule);
}

h2 {
  color: var(--oxblood);
  font-size: 1.25rem;
  font-weight: 500;
}

.progress,
footer p {
  color: var(--faint-ink);
  font-size: 0.88rem;
  font-style: italic;
  line-height: 1.25;
}

.call {
  --band: 1.5rem;
  container-type: scroll-state;
  max-height: calc(100dvh - 10rem);
  overflow-y: auto;
  scrollbar-width: thin;
  /* The case at hand stops clear of the band. */
  scroll-padding-bottom: var(--band);
}

ol {
  margin: 0;
  padding: 0;
  list-style: none;
}

/* It lies over the rows and takes no room, so it can't itself make the call too long. */
.more {
  display: none;
  position: sticky;
  bottom: 0;
  margin-top: calc(-1 * var(--band));
  background: var(--oxblood);
  color: var(--paper);
  font-size: 0.86rem;
  font-weight: 600;
  line-height: var(--band);
  text-align: center;
}

/* For a browser that lacks the queries below, the last case covers the band as it comes up. */
@media (width > 74rem) {
  .more {
    display: block;
  }

  li:last-child {
    position: relative;
    z-index: 1;
    background: var(--paper);
  }
}

@container scroll-state(scrollable: bottom) {
  .more {
    display: block;
    z-index: 2;
  }
}

@container not scroll-state(scrollable: bottom) {
  .more {
    display: none;
  }
}

li {
  margin: 0;
  border-bottom: 1px solid var(--rule);
}

li button {
  display: grid;
  grid-template-columns: 2rem minmax(0, 1fr) auto;
  align-items: baseline;
  gap: 0 0.15rem;
  width: 100%;
  padding: 0.5rem 0.75rem;
  border-radius: 0;
  line-height: 1.25;
  text-align: left;
  white-space: normal;
  opacity: 1;
  outline-offset: -2px;
}

li button:hover {
  background: var(--paper-bright);
}

li button[aria-current="true"] {
  background: var(--highlight);
}

code {
  padding: 0;
  background: none;
  font-size: 0.9rem;
}

.settled b {
  font-weight: 400;
}

small,
i {
  color: var(--faint-ink);
  font-size: 0.78rem;
}

small.short {
  color: var(--red-ink);
  font-weight: 700;
}

.detail {
  grid-column: 2 / -1;
  font-size: 0.86rem;
}

.set {
  color: var(--green-ink);
}

.lost {
  color: var(--red-ink);
}

footer {
  display: grid;
  padding: 0.75rem;
}

.shorthand {
  display: grid;
  gap: 0.35rem;
  margin-top: auto;
  padding: 0.6rem 0.75rem 0.75rem;
  border-top: 3px double var(--rule);
  font-size: 0.84rem;
}

@media (width > 74rem) {
  aside {
    grid-area: 1 / 1 / span 2;
    /* It takes its height from the slip and the book, so a long call can't stretch them. */
    contain: size;
  }
}

@media (width <= 74rem) {
  ol {
    display: grid;
    grid-template-columns: repeat(auto-fill, minmax(15rem, 1fr));
  }
}

.guide {
  display: grid;
  grid-template-columns: repeat(auto-fit, minmax(16rem, 1fr));
  gap: 1.5rem 2.5rem;
  outline: none;
  line-height: 1.35;
}

section {
  display: grid;
  align-content: start;
  gap: 0.7rem;
}

.absences,
.counsel {
  grid-column: 1 / -1;
}

h3 {
  padding-bottom: 0.3rem;
  border-bottom: 3px double var(--rule);
}

p code {
  display: inline-block;
  font-size: 0.85em;
}

ol {
  display: grid;
  gap: 0.4rem;
  margin: 0;
  padding-left: 1.2rem;
}

.crib {
  display: grid;
  grid-template-columns: auto 1fr;
  align-items: baseline;
  gap: 0.3rem 0.6rem;
  margin-block: 0;
  line-height: 1.25;
}

.crib dt {
  color: var(--faint-ink);
  font-size: inherit;
  font-style: italic;
  font-weight: 400;
}

.crib dd {
  margin: 0;
  font-family: var(--font-typed);
  font-size: 0.92em;
}

footer {
  display: flex;
  flex-wrap: wrap;
  align-items: center;
  justify-content: space-between;
  color: var(--faint-ink);
  font-size: 0.9rem;
}

.session {
  padding: 0.3rem 0.4rem;
  border-radius: 4px;
  font-size: 0.86rem;
  line-height: 1.3;
}

h4 {
  display: flex;
  justify-content: space-between;
  color: var(--faint-ink);
  font-size: 0.78rem;
  font-style: italic;
  font-weight: 400;
}

.shut {
  margin-top: 0.2rem;
  padding-top: 0.5rem;
  border-top: 1px dashed var(--rule);
  color: var(--faint-ink);
  font-style: italic;
}

.lane {
  position: relative;
  margin-top: 2px;
}

.lane i {
  position: absolute;
  inset-block: 0;
  background: currentColor;
}

.lane.court {
  height: 6px;
  background: var(--paper-shade);
  color: #8d7d5e;
}

.lane.court i {
  border-right: 1px solid var(--paper);
}

ol {
  margin: 1px 0 0;
  padding: 0;
  list-style: none;
}

li {
  display: grid;
  grid-template-columns: 2.3em minmax(0, 1fr) auto;
  align-items: baseline;
  column-gap: 0.3rem;
  margin: 0;
}

time {
  text-align: right;
}

time,
small {
  color: var(--faint-ink);
  font-size: 0.76rem;
}

em {
  color: var(--oxblood);
}

.override {
  grid-column: 1 / -1;
  padding-left: 0.5rem;
  line-height: 1.15;
}

.override::before {
  content: "↳";
}

.lane.engaged {
  height: 3px;
  margin-top: 1px;
}

.offered {
  background: #fbe49a88;
  box-shadow: inset 0 0 0 1.5px #c99b2d;
}

.pencilled,
.fresh {
  color: var(--green-ink);
  font-weight: 700;
}

li.pencilled {
  margin-inline: -0.2rem;
  padding-inline: 0.2rem;
  background: var(--paper-bright);
  border-radius: 3px;
  outline: 1px dashed var(--green-ink);
}

.would-move {
  text-decoration: line-through var(--red-ink);
}

.planner {
  margin: 2rem 0 0;
}

.planner div {
  display: flex;
}

button {
  display: grid;
  gap: 2px;
  width: auto;
  min-height: 0;
  padding: 2px 1px;
  border-radius: 2px;
}

button:hover,
button[aria-current="true"] {
  outline: 1px solid var(--ink);
}

i {
  width: 0.5625rem;
  height: 0.625rem;
  background: color-mix(in srgb, #8d7d5e var(--fullness), var(--paper-shade));
}

.late {
  background: color-mix(in srgb, #bd6a5c var(--fullness), #f2d3c3);
}

.shut {
  visibility: hidden;
}

.chosen {
  background: var(--green-ink);
  border-radius: 50%;
}

.chosen.late {
  background: var(--oxblood);
}

figcaption {
  margin-top: 0.15rem;
  color: var(--faint-ink);
  font-size: 0.72rem;
  font-style: italic;
  line-height: 1.1;
  contain: inline-size;
}

@media (width <= 40rem) {
  .planner {
    display: none;
  }
}

.book {
  --margin-width: clamp(6.5rem, 9.5vw, 10rem);
  position: relative;
  display: grid;
  grid-template-columns: repeat(2, minmax(0, 1fr));
  padding: 0.5rem 0.9rem 0.6rem;
  background: linear-gradient(#692a25, var(--oxblood));
  border-radius: 10px;
  box-shadow: inset 0 0 0 1px #fff2, 0 2px 3px #0008, 0 14px 30px #0006;
  perspective: 2400px;
}

/* A ribbon lies down the spine. */
@media (width > 56rem) {
  .book::after {
    content: "";
    position: absolute;
    inset: 0.3rem auto -0.7rem calc(50% - 2px);
    width: 0.7rem;
    background: linear-gradient(to right, #7c1f1a, #b23a2e 60%, #8f271f);
    clip-path: polygon(0 0, 100% 0, 100% 100%, 50% calc(100% - 0.4rem), 0 100%);
  }
}

/* The stacked shadows are the edges of the pages underneath. */
.leaf {
  display: grid;
  grid-row: span 3;
  grid-template-rows: subgrid;
}

.leaf.left {
  background: linear-gradient(to left, #5a431d55, #5a431d14 0.9rem, transparent 3rem) var(--paper);
  border-radius: 4px 9px 9px 4px;
  box-shadow: -2px 0 #d9cba6, -4px 0 #f1e7cd, -6px 0 #c9b991;
  transform-origin: right;
}

.leaf.right {
  background: linear-gradient(to right, #5a431d66, #5a431d14 0.9rem, transparent 3rem) var(--paper);
  border-radius: 9px 4px 4px 9px;
  box-shadow: 2px 0 #d9cba6, 4px 0 #f1e7cd, 6px 0 #c9b991;
}

/* The turn is brief, since the clerk is in a hurry. */
@media (prefers-reduced-motion: no-preference) and (width > 56rem) {
  .leaf.left {
    animation: settle 200ms ease-out;
  }
}

@keyframes settle {
  from {
    transform: rotateY(20deg);
  }
}

nav {
  position: absolute;
  top: 1rem;
  right: calc(50% + 1.1rem);
  display: flex;
}

.week {
  display: grid;
  grid-template: 1fr auto / minmax(0, 1fr) auto;
  gap: 0.2rem 0.6rem;
  padding: 0.6rem 1.4rem 0.5rem 0.9rem;
}

.week > div {
  display: flex;
  flex-direction: column;
}

.week h2 {
  font-size: 1.5rem;
  font-weight: 500;
  line-height: 1.2;
  color: var(--oxblood);
}

.legend {
  display: flex;
  flex-wrap: wrap;
  column-gap: 1rem;
  grid-column: 1 / -1;
  color: var(--faint-ink);
  font-size: 0.8rem;
}

.legend span::before {
  content: "";
  display: inline-block;
  width: 1rem;
  margin-right: 0.3rem;
  border-top: 4px solid;
  vertical-align: middle;
}

.day {
  display: grid;
  min-height: 7rem;
  border-top: 1px solid var(--rule);
}

.day:first-child {
  border-top: none;
}

.left .day {
  grid-template: "margin date sessions" / var(--margin-width) 2.8rem minmax(0, 1fr);
  padding-right: 1rem;
}

.right .day {
  grid-template: "date sessions margin" / 2.8rem minmax(0, 1fr) var(--margin-width);
  padding-left: 0.7rem;
}

.day h3 {
  grid-area: date;
  display: grid;
  align-content: start;
  justify-items: center;
  padding-top: 0.6rem;
  color: var(--faint-ink);
  font-size: 0.68rem;
  letter-spacing: 0.1em;
  line-height: 1.1;
  text-transform: uppercase;
}

.day h3 b {
  color: var(--ink);
  font-size: 1.65rem;
  font-weight: 500;
  letter-spacing: 0;
}

.day.past {
  --ink: var(--faint-ink);
  color: var(--ink);
}

.sessions {
  grid-area: sessions;
  display: grid;
  grid-template-columns: repeat(2, minmax(0, 1fr));
  padding: 0.25rem 0.2rem 0.25rem 0;
}

.holiday {
  grid-area: sessions;
  display: grid;
  place-content: center;
  color: var(--faint-ink);
  font-size: 1.15rem;
  font-style: italic;
  text-align: center;
}

.margin {
  grid-area: margin;
  display: grid;
  align-content: start;
  gap: 0.35rem;
  padding: 0.6rem 0.5rem 0.4rem 0.65rem;
  border: 0 double #c9756a99;
}

.left .margin {
  border-right-width: 3px;
}

.right .margin {
  border-left-width: 3px;
}

.today,
.asked {
  font-size: 0.9rem;
  line-height: 1;
  color: var(--green-ink);
  font-style: italic;
  font-weight: 600;
}

/* On a narrow screen the pages run on from each other, and each note goes under its day. */
@media (width <= 56rem) {
  .book {
    display: block;
    padding: 0.4rem;
  }

  .book .leaf {
    display: block;
    background: var(--paper);
    border-radius: 0;
    box-shadow: none;
  }

  nav {
    right: 1rem;
  }

  .leaf .day {
    grid-template: "date sessions" 1fr "date margin" / 2.8rem minmax(0, 1fr);
    min-height: 5rem;
    padding: 0;
    border-top: 1px solid var(--rule);
  }

  .leaf .margin {
    padding: 0 0.4rem 0.4rem;
    border: none;
  }
}

.slip {
  padding: 0.75rem 1rem 0.5rem;
}

/* Its height is reserved, so that the diary doesn't jump about while the clerk types. */
.reply {
  display: flex;
  flex-wrap: wrap;
  align-items: center;
  gap: 0.5rem 1.5rem;
  min-height: 8rem;
  padding-top: 0.4rem;
  line-height: 1.3;
  overflow-wrap: anywhere;
}

.welcome {
  display: flex;
  flex: 1;
  flex-wrap: wrap;
  justify-content: center;
  gap: 0.75rem 4rem;
}

.quote {
  font-size: 1.6rem;
  font-style: italic;
}

.example {
  display: flex;
  gap: 0.9rem;
  color: var(--faint-ink);
  font-size: 0.85rem;
  font-style: italic;
  text-align: center;
}

.example code {
  display: block;
  padding: 0;
  background: none;
  border-bottom: 2px solid var(--brass);
  border-radius: 0;
  color: var(--ink);
  font-size: 1.6rem;
  font-style: normal;
}

.read-aloud {
  padding-left: 0.9rem;
  border-left: 3px solid var(--green-ink);
}

.read-aloud .caption,
.read-aloud strong {
  color: var(--green-ink);
}

.sentence {
  font-size: 1.45rem;
  line-height: 1.25;
}

.sentence strong {
  display: inline-block;
}

.ruling {
  margin-top: 0.15rem;
  font-size: 1.1rem;
}

.proposal {
  flex: 99 1 26rem;
  align-self: start;
  padding-top: 0.2rem;
}

.case {
  display: flex;
  flex-wrap: wrap;
  column-gap: 0.8rem;
}

.moving,
.passed {
  color: var(--oxblood);
  font-weight: 600;
}

.date strong {
  margin-right: 0.4rem;
  font-size: 2rem;
  font-weight: 600;
}

.date span {
  display: inline-block;
}

/* A range of days is too long for a hearing's large type, or to keep on one line. */
.notice .date strong {
  font-size: 1.45rem;
}

.notice .sentence strong {
  display: inline;
}

.sentence .outcome {
  display: block;
  margin-top: 0.15rem;
  font-size: 1.1rem;
}

#prompt:not(.override, .refusal) {
  color: var(--faint-ink);
}

.refusal {
  color: var(--red-ink);
}

.other-dates {
  margin: 0.15rem 0 0 -0.6rem;
}

.other-dates span {
  margin-left: 0.6rem;
  color: var(--faint-ink);
  font-size: 0.92rem;
}

@media (width <= 40rem) {
  .date strong,
  .quote,
  .sentence {
    font-size: 1.3rem;
  }

  .welcome {
    justify-content: start;
  }

  .sentence strong {
    display: inline;
  }
}

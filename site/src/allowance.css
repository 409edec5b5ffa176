.allowance {
  flex: 1 0 17rem;
  color: var(--green-ink);
}

.allowance.over {
  color: var(--red-ink);
}

.balance strong {
  font-size: 1.6rem;
  font-weight: 600;
}

.meter {
  position: relative;
  display: flex;
  height: 0.75rem;
  margin-block: 0.3rem;
  background: var(--paper-shade);
}

.used {
  background: #8d7d5e;
}

.delay {
  background: repeating-linear-gradient(-50deg, currentColor 0 3px, transparent 3px 5px);
}

.limit {
  position: absolute;
  inset-block: -4px;
  border-left: 2px solid var(--ink);
}

.sum {
  color: var(--faint-ink);
  font-size: 0.92rem;
}

@media (prefers-reduced-motion: no-preference) {
  .meter i {
    transition: width 150ms, left 150ms;
  }
}

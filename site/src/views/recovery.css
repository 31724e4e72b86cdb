.headline {
  display: flex;
  align-items: center;
  gap: 0.7rem;
  margin-bottom: 0.6rem;
}

strong {
  flex: none;
  min-width: 2.4em;
  color: var(--bank-ink);
  font: 700 2.7rem / 1 var(--font-heading);
  text-align: center;
}

h2 {
  margin: 0;
  color: var(--soft-ink);
  font: 400 0.85rem var(--font-sans);
}

p {
  margin: 0;
  color: var(--soft-ink);
  font-size: 0.85rem;
}

.amount {
  color: var(--foreground);
  font-size: 1.15rem;
  font-weight: 700;
  line-height: 1.3;
}

/* It always takes two lines, so that the slider below doesn't move as the figures change. */
.from-charges span {
  display: block;
}

.thresholds {
  display: grid;
  grid-template-columns: 1fr 1fr;
  gap: 0.5rem;
  margin: 0.6rem 0 0;
  padding-top: 0.55rem;
  border-top: 1px solid var(--line);
  text-align: center;
}

.thresholds div {
  display: block;
}

dt {
  color: var(--muted-foreground);
  font-size: 0.78rem;
}

dd {
  margin: 0;
  font-weight: 600;
}

.gain {
  color: var(--flow);
  font-weight: 600;
}

.loss {
  color: var(--loss);
  font-weight: 600;
}

.dock {
  position: fixed;
  z-index: 2;
  inset: auto 0 0;
  display: grid;
  grid-template-columns: 12.5rem 1fr;
  align-items: center;
  gap: 0.5rem;
  padding: 0.35rem 1rem;
  border-top: 1px solid var(--line);
  background: var(--card);
}

.dock b {
  color: var(--bank-ink);
  font: 700 1.4rem var(--font-heading);
}

@media (width > 60rem) {
  .dock:not(.needed) {
    display: none;
  }
}

@media print {
  .dock {
    display: none;
  }
}

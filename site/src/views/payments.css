h2 {
  margin: 0 0 0.7rem;
  font-size: 1.05rem;
}

.costs { --tint: var(--soft-ink) }
.others { --tint: #9aa7a3 }
.bank { --tint: var(--bank) }
.leftover { --tint: var(--flow) }

.bar {
  display: flex;
  height: 0.9rem;
  overflow: hidden;
  border-radius: 0.45rem;
  background: var(--paper);
}

.bar span {
  background: var(--tint);
}

/* Each column has room for the longest of the amounts, which is the proceeds. */
.totals {
  display: grid;
  grid-template-columns: repeat(auto-fit, minmax(max(8.5rem, var(--characters) * 1ch), 1fr));
  gap: 0.5rem 1rem;
  margin: 0.6rem 0 1rem;
}

.totals div {
  display: block;
}

dt {
  display: flex;
  align-items: center;
  gap: 0.35rem;
  color: var(--muted-foreground);
  font-size: 0.8rem;
}

dd {
  margin: 0;
}

dd,
.figure {
  white-space: nowrap;
}

.sum dd {
  font-weight: 700;
}

.by-charge {
  color: var(--soft-ink);
  font-weight: 400;
  white-space: nowrap;
}

.to-bank {
  font-weight: 700;
}

.payments :global(tr) {
  --row-background: var(--card);
}

.payments :global(tr:has(.to-bank)) {
  --row-background: color-mix(in oklab, var(--bank-wash) 55%, var(--card));
}

/* The names give way to the amounts, even if they have no spaces to break at. */
.payments :global(td.wrap) {
  min-width: 6.5rem;
  overflow-wrap: anywhere;
}

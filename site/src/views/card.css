.company {
  container-type: inline-size;
  display: flex;
  flex-direction: column;
  gap: 0.4rem;
  padding: 0.75rem 0.7rem 0.55rem;
  border: 1px solid var(--line);
  border-radius: 0.8rem;
  background: var(--card);
  box-shadow: var(--lift);
  font-size: 0.85rem;
}

h2 {
  display: flex;
  align-items: center;
  gap: 0.45rem;
  margin: 0;
  font-size: 1.08rem;
  overflow-wrap: anywhere;
}

.books {
  display: grid;
  gap: 0.5rem 0.9rem;
}

@container (min-width: 27rem) {
  .books {
    grid-template-columns: 1fr 1fr;
  }
}

h3 {
  display: flex;
  align-items: center;
  gap: 0.35rem;
  margin: 0 0 0.2rem;
  color: var(--muted-foreground);
  font: 400 0.78rem var(--font-sans);
}

b {
  color: var(--foreground);
  font-weight: 600;
}

ul {
  display: grid;
  gap: 0.25rem;
  margin: 0;
  padding: 0;
  list-style: none;
}

li {
  margin: 0;
}

.chip,
.received,
.nothing {
  display: flex;
  align-items: center;
  gap: 0 0.35rem;
  width: 100%;
  padding: 0.25rem 0.5rem;
  border-radius: 0.4rem;
  font-size: inherit;
  line-height: 1.3;
  text-align: start;
}

.name {
  flex: 1;
  overflow-wrap: anywhere;
}

small {
  color: var(--soft-ink);
  font-size: 0.74rem;
  white-space: nowrap;
}

.asset {
  border: 1px solid var(--line);
  background: var(--card);
}

.received {
  color: var(--flow);
}

.nothing {
  color: var(--muted-foreground);
  font-style: italic;
}

/* What's paid is solid, and what isn't is hatched. */
.payment {
  --fill: var(--paid-wash);
  display: grid;
  grid-template-columns: auto auto;
  border: 1px solid var(--line);
  background: linear-gradient(var(--fill), var(--fill)) 0 0 / var(--filled) 100% no-repeat;
}

.payment.short {
  background:
    linear-gradient(var(--fill), var(--fill)) 0 0 / var(--filled) 100% no-repeat,
    var(--hatch);
}

.payment b,
.share {
  text-align: end;
}

.bank {
  --fill: var(--bank-wash);
  border: 2px solid var(--bank);
}

.bank .name {
  font-weight: 700;
}

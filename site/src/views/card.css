.company {
  position: relative;
  container-type: inline-size;
  display: flex;
  flex-direction: column;
  gap: 0.15rem;
  padding: 0.85rem 0.65rem 0.65rem;
  border: 1px solid var(--line);
  border-radius: 0.8rem;
  background: var(--card);
  box-shadow: var(--lift);
  font-size: 0.85rem;
}

.target {
  outline: 3px solid var(--bank);
  outline-offset: 1px;
}

h2 {
  flex: 1;
  display: flex;
  align-items: center;
  gap: 0.45rem;
  margin: 0;
  font-size: 1.08rem;
  overflow-wrap: anywhere;
}

.books {
  display: grid;
  gap: 0.2rem 0.9rem;
}

.heading,
header {
  display: flex;
  flex-wrap: wrap;
  align-items: center;
  justify-content: space-between;
}

.tool {
  flex: none;
  display: flex;
  align-items: center;
  gap: 0.2rem;
  min-height: 1.5rem;
  padding-inline: 0.3rem;
  border-radius: 0.35rem;
  color: var(--muted-foreground);
  font-size: 0.76rem;
}

.tool:hover {
  background: var(--paper);
  color: var(--flow);
}

h3 {
  display: flex;
  align-items: center;
  gap: 0.35rem;
  margin: 0;
  color: var(--muted-foreground);
  font: 400 0.78rem var(--font-sans);
}

b {
  color: var(--foreground);
  font-weight: 600;
}

ul {
  display: grid;
  grid-template-columns: 100%;
  gap: 0.25rem;
  margin: 0;
  padding: 0;
  list-style: none;
}

li {
  margin: 0;
}

.received,
.nothing {
  display: flex;
  align-items: center;
  gap: 0.25rem;
  padding: 0.2rem 0.55rem 0.2rem 0.25rem;
}

.received {
  color: var(--flow);
}

.received .name {
  flex: 1;
}

.nothing {
  color: var(--muted-foreground);
  font-style: italic;
}

/* This comes before the debts, so the switch stays under the pointer when it adds one. */
.role {
  order: 1;
  display: flex;
  align-items: center;
  width: 100%;
  min-height: 1.7rem;
}

.wide-label {
  display: none;
}

.borrower {
  display: flex;
  align-items: center;
  gap: 0.35rem;
  color: var(--bank-ink);
  font-weight: 600;
}

@container (max-width: 13rem) {
  h2 {
    font-size: 0.95rem;
  }
}

@container (min-width: 19rem) {
  .wide-label {
    display: inline;
  }
}

@container (min-width: 27rem) {
  .books {
    grid-template-columns: 1fr 1fr;
  }
}

@container (min-width: 31rem) {
  .role {
    order: 0;
    width: 14.5rem;
    margin-inline-start: 0.5rem;
  }
}

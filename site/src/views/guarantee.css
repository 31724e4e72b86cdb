.guarantee {
  display: flex;
  align-items: center;
  gap: 0.4rem;
  font-size: inherit;
  font-weight: 400;
  cursor: pointer;
}

input {
  flex: none;
  margin: 0;
}

input:checked {
  border-color: var(--bank);
  background-color: var(--bank);
}

.worth {
  color: var(--muted-foreground);
  font-size: 0.78rem;
  line-height: 1.1;
}

.worth.some {
  color: var(--bank-ink);
  font-weight: 600;
}

.remembered {
  display: inline-block;
}

/* A narrow card has no room for a rank beside the switch, which keeps its place above it. */
@container (max-width: 14.5rem) {
  .guarantee:has(.remembered) {
    flex-wrap: wrap;
    row-gap: 0;
    line-height: 1.7rem;
  }
}

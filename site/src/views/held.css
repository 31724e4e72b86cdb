.held {
  position: fixed;
  z-index: 10;
  translate: -50% -110%;
  rotate: -3deg;
  padding: 0.35rem 0.8rem;
  border: 1px solid var(--muted-foreground);
  border-radius: 0.45rem;
  background: var(--card);
  box-shadow: 0 10px 24px -6px rgb(0 0 0 / 35%);
  font-weight: 600;
  white-space: nowrap;
  pointer-events: none;
}

.held.bank {
  border: 2px solid var(--bank);
  background: var(--bank-wash);
}

.forecast {
  position: absolute;
  z-index: 1;
  top: 0;
  left: 50%;
  translate: -50% -65%;
  margin: 0;
  padding: 0.15rem 0.55rem;
  border-radius: 0.4rem;
  background: var(--soft-ink);
  color: var(--card);
  white-space: nowrap;
  font-weight: 600;
}

.better {
  background: var(--flow);
}

.worse {
  background: var(--loss);
}

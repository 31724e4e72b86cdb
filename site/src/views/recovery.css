.headline {
  display: flex;
  align-items: center;
  gap: 0.8rem;
  min-height: 4.2rem;
  margin-bottom: 0.4rem;
}

strong {
  flex: none;
  min-width: 2.4em;
  color: var(--bank-ink);
  font: 700 2.9rem / 1 var(--font-heading);
  text-align: center;
}

h2 {
  margin: 0;
  font-size: 0.98rem;
  line-height: 1.3;
  text-wrap: wrap;
}

p {
  margin: 0;
  color: var(--soft-ink);
  font-size: 0.85rem;
}

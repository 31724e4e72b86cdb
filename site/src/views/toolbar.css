.toolbar {
  --gap: 0.25rem;
}

.hint {
  display: flex;
  align-items: center;
  gap: 0.5rem;
  margin: 0;
  padding: 0.4rem 0.75rem;
  border-radius: 0.6rem;
  background: color-mix(in oklab, var(--bank-wash) 45%, var(--paper));
  font-size: 0.88rem;
}

h2 {
  margin: 0 0 0.35rem;
  font-size: 0.95rem;
}

button {
  display: grid;
  grid-template-columns: minmax(0, 1.1fr) 1fr 2.7rem;
  align-items: center;
  gap: 0.5rem;
  width: 100%;
  padding: 0.2rem 0.45rem;
  border-radius: 0.4rem;
  font-size: 0.85rem;
  text-align: start;
}

button:hover {
  background: var(--paper);
}

button[aria-pressed="true"] {
  background: var(--bank-wash);
  font-weight: 600;
}

.name {
  overflow: hidden;
  padding-inline-start: calc(min(var(--depth), 5) * 0.65rem);
  text-overflow: ellipsis;
  white-space: nowrap;
}

.track {
  display: flex;
  height: 0.55rem;
  overflow: hidden;
  border-radius: 0.3rem;
  background: color-mix(in oklab, var(--foreground) 9%, transparent);
}

.track span {
  background: var(--tint);
  transition: width 0.15s;
}

b {
  text-align: end;
}

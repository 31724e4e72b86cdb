.chip {
  position: relative;
  display: flex;
  align-items: center;
  gap: 0 0.35rem;
  width: 100%;
  padding: 0.25rem 0.5rem 0.25rem 1.3rem;
  border: 1px solid var(--line);
  border-radius: 0.4rem;
  font-size: inherit;
  line-height: 1.3;
  text-align: start;
  cursor: grab;
  user-select: none;
  -webkit-touch-callout: none;
}

button.chip:hover {
  border-color: var(--soft-ink);
}

.fixed {
  cursor: pointer;
}

.costs {
  cursor: default;
}

.lifted {
  opacity: 0.35;
}

.grip {
  position: absolute;
  left: 0.2rem;
  top: calc(50% - 0.45rem);
  width: 0.9rem;
  height: 0.9rem;
  color: var(--muted-foreground);
}

.asset {
  flex-wrap: wrap;
  justify-content: end;
}

.price {
  white-space: nowrap;
}

.charge {
  width: 100%;
  color: var(--soft-ink);
  font-size: 0.74rem;
  overflow-wrap: anywhere;
}

.holder {
  font-weight: 600;
}

.to-bank .holder {
  color: var(--bank-ink);
}

.idle {
  font-style: italic;
}

.idle .holder {
  color: inherit;
  font-weight: 400;
}

.name {
  flex: auto;
  overflow-wrap: anywhere;
}

b {
  font-weight: 600;
  white-space: nowrap;
}

small {
  color: var(--soft-ink);
  font-size: 0.74rem;
}

/* What's paid is solid, and what isn't is hatched. */
.payment {
  --fill: var(--paid-wash);
  --unpaid: none;
  display: grid;
  grid-template-columns: 100%;
  background:
    linear-gradient(var(--fill), var(--fill)) 0 0 / var(--filled) 100% no-repeat,
    var(--unpaid);
}

.short {
  --unpaid: var(--hatch);
}

.line {
  display: flex;
  justify-content: space-between;
  gap: 0.35rem;
}

.share,
.from-charges {
  text-align: end;
}

.bank {
  --fill: var(--bank-wash);
  border: 2px solid var(--bank);
}

.bank .name {
  font-weight: 700;
}

.bank .grip {
  color: var(--bank-ink);
}

.chart {
  margin: 0;
}

svg {
  display: block;
  width: 100%;
  cursor: ew-resize;
  touch-action: pan-y;
  user-select: none;
}

text {
  fill: var(--muted-foreground);
  font-size: 10px;
}

.rule {
  stroke: var(--line);
}

.layer {
  fill: var(--tint);
  fill-opacity: 0.5;
}

polyline {
  fill: none;
  stroke-linejoin: round;
}

.recovery {
  stroke: var(--bank);
  stroke-width: 3;
}

.earlier {
  stroke: var(--soft-ink);
  stroke-width: 1.5;
  stroke-dasharray: 4 3;
}

.dashes {
  width: 1.1rem;
  border-top: 2px dashed var(--soft-ink);
}

.cursor {
  stroke: var(--foreground);
}

.marker {
  fill: var(--bank);
  stroke: var(--card);
  stroke-width: 2;
}

/* The slider's thumb lines up with the chart's cursor. */
.discount {
  gap: 0;
  margin-inline: calc(38 / 350 * 100% - 0.5rem) calc(12 / 350 * 100% - 0.5rem);
  font-weight: 400;
  text-align: center;
}

figcaption {
  display: flex;
  flex-wrap: wrap;
  justify-content: center;
  gap: 0.1rem 0.9rem;
  min-height: 1.2rem;
  margin-top: 0.4rem;
  color: var(--soft-ink);
  font-size: 0.8rem;
}

figcaption > span {
  display: inline-flex;
  align-items: center;
  gap: 0.35rem;
  overflow-wrap: anywhere;
}

.board {
  --narrowest: 13rem;
  overflow-x: auto;
  padding-block: 1.75rem 1rem;
}

/* Six columns then fit a window of 1280 px. */
.widened {
  --narrowest: 12rem;
}

.dragging {
  cursor: grabbing;
  user-select: none;
}

/* Rows of cards alternate with rows of pipes. */
.tree {
  position: relative;
  isolation: isolate;
  display: grid;
  grid-template-columns: repeat(var(--columns), minmax(var(--narrowest), 22rem));
  justify-content: safe center;
  min-width: min-content;
}

/* Each sign rests at its own end of the tree, where this frame clips it. While that end is scrolled
   out of sight, the sign sticks to the board's edge, which is within the frame. */
.beyond {
  --sign: 1.5rem;
  --rest: calc(var(--sign) + 0.375rem);
  position: absolute;
  z-index: 1;
  inset: 0 var(--rest);
  display: flex;
  justify-content: space-between;
  overflow: clip;
  pointer-events: none;
}

.more {
  position: sticky;
  display: flex;
  align-items: center;
  justify-content: space-around;
  width: var(--sign);
  border-radius: 0.4rem;
  background: var(--soft-ink);
  color: var(--card);
  font-size: 0.8rem;
  font-weight: 600;
  writing-mode: vertical-rl;
}

.more span {
  display: flex;
  align-items: center;
  gap: 0.3rem;
}

.more.left {
  left: 0;
  margin-left: calc(-1 * var(--rest));
}

.more.right {
  right: 0;
  margin-right: calc(-1 * var(--rest));
}

.place {
  position: relative;
  grid-column: var(--column) / span var(--span);
  grid-row: var(--row);
  justify-self: center;
  display: grid;
  width: min(100% - 0.75rem, 38rem);
}

/* A company with no subsidiaries may hang down past its sisters, to keep their row short. */
.place.leaf {
  grid-row: var(--row) / calc(2 * var(--tiers) + 2);
  align-self: start;
}

.outflow {
  position: absolute;
  z-index: 1;
  top: 0;
  left: 50%;
  translate: -50% -60%;
  margin: 0;
  padding: 0.05rem 0.65rem;
  border: 1px solid var(--flow);
  border-radius: 1rem;
  background: var(--flow);
  color: var(--card);
  font-size: 0.78rem;
  font-weight: 600;
  max-width: 95%;
  overflow: hidden;
  text-overflow: ellipsis;
  white-space: nowrap;
}

.owner {
  display: none;
}

.outflow.dry {
  border-color: var(--line);
  background: var(--card);
  color: var(--muted-foreground);
  font-weight: 400;
}

.pipes {
  grid-column: 1 / -1;
  grid-row: var(--row);
  width: 100%;
  height: 3.75rem;
  overflow: visible;
  z-index: -1;
}

.pipes path {
  fill: none;
  vector-effect: non-scaling-stroke;
}

.pipe {
  stroke: color-mix(in oklab, var(--flow) 45%, var(--paper));
}

.pipe.dry {
  stroke: var(--muted-foreground);
  stroke-width: 1.25;
  stroke-dasharray: 3 4;
}

.current {
  stroke: var(--flow);
  stroke-width: 3;
  stroke-linecap: round;
  stroke-dasharray: 0 12;
}

@media (prefers-reduced-motion: no-preference) {
  .current {
    animation: rise 0.8s linear infinite;
  }
}

@keyframes rise {
  to {
    stroke-dashoffset: -12;
  }
}

/* A phone has no room for branches, so it shows an indented outline. */
@media (max-width: 40rem) {
  .tree {
    display: flex;
    flex-direction: column;
    gap: 1.5rem;
    min-width: 0;
  }

  .place,
  .place.leaf {
    --indent: calc(min(var(--depth), 5) * 1.1rem);
    align-self: end;
    width: calc(100% - var(--indent));
  }

  .pipes,
  .beyond {
    display: none;
  }

  .owner {
    display: inline;
  }
}

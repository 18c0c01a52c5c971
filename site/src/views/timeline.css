.timeline { display: flex; flex-wrap: wrap; gap: 0.75rem 1rem; }
.day-buttons { flex: 0 1 11.5rem; --gap: 0.3rem; }
h2 { min-height: 2.5em; line-height: 1.25; }

.chart { position: relative; flex: 1 1 20rem; overflow: clip; }
.scale { position: relative; height: 1.7rem; border-radius: 4px; background: var(--muted); }

/* The slider takes the pointer and the keys, and the cursor is what's seen of it. */
.scale input { position: absolute; inset: 0; width: 100%; height: 100%; margin: 0; opacity: 0; cursor: ew-resize; }
.chart:has(input:focus-visible) .cursor { outline: 2px solid var(--primary-text); outline-offset: -2px; }

/* Where there's no room for a date's year beside it, that goes on a second line. */
.tick {
  position: absolute;
  inset-block: 0;
  display: flex;
  align-items: center;
  min-width: 3.6rem;
  padding-left: 0.35rem;
  border-left: 1px solid var(--border);
  color: var(--muted-foreground);
  font-size: 0.72rem;
  line-height: 0.8rem;
}

.cursor {
  position: absolute;
  inset-block: 0;
  min-width: 3px;
  border-top: 4px solid var(--primary-text);
  border-radius: 4px;
  background: color-mix(in srgb, var(--primary-text) 20%, transparent);
  pointer-events: none;
  transition: left 150ms;
}

/* The names have a row above the stock, so that its outline never crosses them. */
.lane { --stock-height: 1.15rem; position: relative; height: 2.5rem; margin-block: 0.25rem; }

.bar {
  position: absolute;
  inset-block: 0;
  display: flex;
  align-items: center;
  justify-content: start;
  gap: 0.4rem;
  min-width: 4px;
  padding-bottom: var(--stock-height);
  overflow: hidden;
  border: 1px solid var(--cargo);
  border-radius: 4px;
  background: var(--card);
  font-size: 0.8rem;
  white-space: nowrap;
}

.bar[aria-current="true"] { border-color: var(--foreground); }
.bar :global(svg) { flex: none; margin-left: 0.45rem; }
.bar .stock { position: absolute; inset: auto 0 0; width: 100%; height: var(--stock-height); margin: 0; overflow: visible; }

/* The line shows the fall of a pale cargo too. */
.stock path {
  fill: color-mix(in srgb, var(--cargo) 42%, var(--card));
  stroke: color-mix(in srgb, var(--cargo) 60%, var(--foreground));
  vector-effect: non-scaling-stroke;
}

.too-close {
  position: absolute;
  bottom: 0;
  height: 4px;
  background: var(--bad);
  pointer-events: none;
}

@media (max-width: 600px) {
  .day-buttons { display: flex; flex: 1 1 100%; align-items: center; justify-content: space-between; }
  h2 { min-height: 0; margin: 0; }
  .tick:nth-child(even) { display: none; }
}

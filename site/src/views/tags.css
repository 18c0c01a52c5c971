.placed { --x: var(--wide-x); --y: var(--wide-y); }
@media (max-width: 1200px) { .placed { --x: var(--medium-x); --y: var(--medium-y); } }
@media (max-width: 600px) { .placed { --x: var(--narrow-x); --y: var(--narrow-y); } }

.tag { cursor: grab; }
:global(.dragging) .tag { cursor: grabbing; }
.clash, .stem { pointer-events: none; }
.clash circle { fill: #e5372b44; stroke: #e5372b; stroke-width: 2; }

/* A line of length 1 is turned and stretched, to end at the near edge of its pill. */
.stem {
  --middle: calc(var(--pill-y) + var(--y));
  --end: calc(var(--middle) - clamp(-10, var(--middle), 10));
  transform: matrix(var(--x), var(--end), calc(-1 * var(--end)), var(--x), 0, 0);
  stroke: #1d2528;
  stroke-width: 1.2px;
  vector-effect: non-scaling-stroke;
}

.clash .stem { stroke: #e5372b; stroke-width: 2px; }

.pill { translate: calc(var(--x) * 1px) calc(var(--y) * 1px); }
.pill rect { fill: #1d2528e6; }
.pill-chosen rect { fill: #0f6175; stroke: #fff; stroke-width: 1.2; }
.pill-bad rect { fill: #c2281d; }
.pill text { fill: #fff; font-size: 11.5px; font-weight: 600; text-anchor: middle; }

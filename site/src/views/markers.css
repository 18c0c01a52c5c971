.markers { pointer-events: none; }
.pinch path { fill: #e5372b; stroke: #fff; stroke-width: 1.5; }

.gap { stroke: #fff; stroke-linecap: round; opacity: 0.15; }
.absent { stroke: var(--cargo); stroke-width: 0.45; stroke-linecap: round; }

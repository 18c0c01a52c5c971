.markers { pointer-events: none; }
.pinch path { fill: #e5372b; stroke: #fff; stroke-width: 1.5; }
.clash :is(circle, path) { fill: #e5372b44; stroke: #e5372b; stroke-width: 2; }

.pill rect { fill: #1d2528e6; }
.pill-chosen rect { fill: #0f6175; stroke: #fff; stroke-width: 1.2; }
.pill-bad rect { fill: #c2281d; }
.pill text { fill: #fff; font-size: 11.5px; font-weight: 600; text-anchor: middle; }

.gap { stroke: #fff; stroke-linecap: round; opacity: 0.15; }
.absent { stroke: var(--cargo); stroke-width: 0.45; stroke-linecap: round; }

.handles { position: absolute; inset: 0; width: 100%; height: 100%; outline: none; touch-action: none; }
.grabbable { cursor: grab; outline: none; }
.dragging, .dragging * { cursor: grabbing; }

.piece {
  fill: transparent;
  stroke: transparent;
  stroke-width: 14px;
  stroke-linecap: round;
  stroke-linejoin: round;
  vector-effect: non-scaling-stroke;
}

.piece-cargo { stroke-width: 2px; }
.piece-patch { stroke-width: 6px; }
.piece-wall:is(:hover, .chosen) { stroke: #7fe3ff44; }
.piece-patch:is(:hover, .chosen) { fill: #ffffff1c; }
:focus-visible > .piece { stroke: #7fe3ffaa; }

.reach { fill: transparent; }
.knob { fill: #fff; stroke: #0f6175; stroke-width: 2.5; }
.grabbable:is(:hover, :focus-visible) .reach { fill: #7fe3ff88; }

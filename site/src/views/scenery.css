/* The picture is of a quay in daylight, so its colors are the same in dark mode. */
.scenery { display: block; width: 100%; }

.water { fill: #2c6c80; }
.ripple { fill: none; stroke: #fff2; stroke-width: 0.3; stroke-linecap: round; }
.land { fill: #5d6467; }
.deck { fill: #858c8e; stroke: #b5babb; stroke-width: 0.3; }
.joint { fill: none; stroke: #0002; stroke-width: 0.3; }
.apron { fill: #0002; }
.apron-line { stroke: #f2cf55; stroke-width: 0.35; stroke-dasharray: 2.5 1.5; }
.coping { stroke: #cfd1cd; stroke-width: 0.9; }
.bollard { fill: #23282b; }
.hatch { fill: #f5b04a44; }
.patch { stroke: #f5b04a; stroke-width: 0.25; }

text { text-anchor: middle; }
.ruler { fill: #e2e5e5; font-size: 10.5px; }
.patch-words { fill: #ffe0a8; stroke: #4c5254; stroke-width: 3px; paint-order: stroke; font-size: 11.5px; font-weight: 600; }
.apron-words { fill: #f2cf55; font-size: 9px; font-weight: 600; letter-spacing: 4px; }

.hull { fill: #1b2a38; }
.waterline { fill: #8d3028; }
.ship-deck { fill: #4e7a68; stroke: #e9ecec; stroke-width: 0.3; }
.hold { fill: var(--cargo); stroke: #28443a; stroke-width: 0.8; }
.bridge { fill: #c9d0d4; }
.windows { fill: #2b4254; }
.roof { fill: #f6f7f7; }

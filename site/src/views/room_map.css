.trial { cursor: pointer; }
.trial:hover rect { stroke: #fff; stroke-width: 2; }
text { fill: #fff; font-size: 11.5px; text-anchor: middle; }

.trial-too_small rect { fill: #20282b88; }
.trial-too_close rect { fill: #f2b544cc; }
.trial-clear rect { fill: #6fdc9ddd; }
:is(.trial-too_close, .trial-clear) text { fill: #14201a; }
.trial-clear text { font-weight: 700; text-decoration: underline; }

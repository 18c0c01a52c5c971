.profile { display: grid; gap: 0.3rem; margin: 0; padding: 0.6rem 0.7rem; border-radius: var(--radius); background: var(--muted); }
figcaption { margin: 0; color: var(--foreground); font-size: 0.8rem; }

svg { width: 100%; }
.heap { fill: var(--cargo); stroke: color-mix(in srgb, var(--cargo), black 25%); }
.wall { fill: var(--muted-foreground); }
.ground { stroke: var(--foreground); stroke-width: 1.5; }
circle { fill: var(--bad); }
path.full { fill: none; stroke: var(--muted-foreground); stroke-dasharray: 3 3; }
path.allowed { fill: none; stroke: var(--bad); }

.keys { display: flex; justify-content: center; gap: 1rem; font-size: 0.72rem; }
.keys span::before { content: ""; display: inline-block; width: 1rem; margin: 0 0.3rem 0.22rem 0; border-top: 1px dashed; }
.keys .allowed::before { border-top: 1px solid var(--bad); }

dl { display: flex; justify-content: space-between; margin: 0; }
dt { color: var(--muted-foreground); font-size: 0.75rem; font-weight: 400; }
dd { margin: 0; font-weight: 650; font-variant-numeric: tabular-nums; }

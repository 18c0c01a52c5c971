@import "stet/look";

@palette { color: #17677a; gray: warm }

:root {
  --bad: light-dark(#c2281d, #ff8a7e);
  --good: light-dark(#1c7a45, #6fd39b);
}

.app { min-height: 100dvh; background: light-dark(#f1efea, #12100e); }

main {
  display: grid;
  grid-template-columns: minmax(0, 1fr);
  gap: 0.85rem;
  max-width: 110rem;
  margin-inline: auto;
  padding: 0.85rem clamp(0.6rem, 2vw, 1.25rem) 2rem;
}

@media screen and (min-width: 1000px) {
  main { grid-template-columns: minmax(0, 1fr) 23rem; grid-template-rows: auto auto 1fr auto; }
  main > * { grid-column: 1; }
  main > .inspector { grid-area: 1 / 2 / span 3; align-self: start; }
  main > .manifest { grid-column: 1 / -1; }
}

.findings { display: grid; grid-template-columns: repeat(auto-fit, minmax(min(20rem, 100%), 1fr)); gap: inherit; }

.panel {
  --background: var(--card);
  padding: 0.85rem 1rem;
  border: 1px solid var(--border);
  border-radius: var(--radius);
  background: var(--card);
}

.fields { display: grid; grid-template-columns: repeat(2, minmax(0, 1fr)); gap: 0.55rem 0.75rem; }
.fields label { gap: 0.15rem; font-size: 0.8rem; }
.fields input:not([type="checkbox"]), .fields select { width: 100%; min-width: 0; }
.input:has(:invalid) { border-color: var(--bad); }
.hint { margin: 0; color: var(--muted-foreground); font-size: 0.8rem; }

h2 { margin: 0 0 0.6rem; font-size: 0.95rem; }

/* A cargo's color, wherever it's named. */
.salt { --cargo: #cfd8e3; }
.gravel { --cargo: #bfb196; }
.ore { --cargo: #b25a3c; }
.coal { --cargo: #5a5b63; }
.sand { --cargo: #dcb877; }
.sulphur { --cargo: #e9d33f; }
.wood_chips { --cargo: #c58b4a; }

.swatch::before {
  content: "";
  display: inline-block;
  flex: none;
  width: 1.1em;
  height: 0.8em;
  margin-right: 0.45em;
  background: var(--cargo);
  clip-path: polygon(0 100%, 50% 0, 100% 100%);
}

/* The picture's labels shrink with it, so they're enlarged again on a small screen. */
@media (max-width: 1200px) { .legible { scale: 1.25; } }
@media (max-width: 600px) { .legible { scale: 2.1; } }

@media print {
  .app { background: none; print-color-adjust: exact; }
  .panel { break-inside: avoid; }
  .inspector, .toasts, main button.small { display: none; }
}

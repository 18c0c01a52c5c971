ul { display: grid; gap: 0.6rem; margin: 0; padding: 0; }
li, .all-clear { display: flex; align-items: start; gap: 0.6rem; margin: 0; }
li > div { flex: 1; min-width: 0; overflow-wrap: anywhere; }
section :global(svg) { flex: none; margin-top: 0.15rem; }
li > :global(svg) { color: var(--bad); }
.all-clear { color: var(--good); }

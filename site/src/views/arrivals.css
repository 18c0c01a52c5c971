ol { display: grid; gap: 0.45rem; margin: 0; padding: 0; }
li { display: flex; align-items: baseline; gap: 0.5rem; margin: 0; }
.when { flex: 0 0 3.2rem; color: var(--muted-foreground); font-size: 0.8rem; }

li > div { display: flex; flex: 1; flex-wrap: wrap; align-items: baseline; gap: 0.2rem 0.6rem; min-width: 0; overflow-wrap: anywhere; }
li p { flex-basis: 100%; }
.late { color: var(--bad); }
.behind { opacity: 0.6; transition: opacity 150ms 100ms; }

.top-bar {
  display: flex;
  flex-wrap: wrap;
  align-items: center;
  gap: 0.5rem 2.5rem;
  padding: 0.5rem 1.25rem;
  border-bottom: 1px solid var(--border);
  background: var(--card);
}

h1 { display: flex; align-items: center; gap: 0.5rem; margin: 0; font-size: 1.1rem; }

.totals { display: flex; gap: 1.5rem; margin: 0; }
dt { color: var(--muted-foreground); font-size: 0.75rem; font-weight: 400; }
dd { margin: 0; font-weight: 650; font-variant-numeric: tabular-nums; line-height: 1.2; }
.bad dd { color: var(--bad); }

.actions { --gap: 0; }

@media (max-width: 600px) {
  .top-bar { gap: 0.2rem 0; padding-inline: 0.6rem; }
  h1 { font-size: 0.95rem; }
  .actions > :global(button) { padding-inline: 0.6rem; }
  .totals { order: 1; flex: 1 0 100%; justify-content: space-between; gap: 0.5rem; }
}

@media print { .actions { display: none; } }

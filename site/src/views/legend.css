.legend {
  display: flex;
  flex-wrap: wrap;
  align-items: center;
  gap: 0.2rem 1rem;
  min-height: 1.9rem;
  margin-block: 0.3rem -0.5rem;
  color: var(--muted-foreground);
  font-size: 0.8rem;
}

.key { display: flex; align-items: center; gap: 0.35rem; }
.key::before { content: ""; width: 0.8rem; height: 0.8rem; border-radius: 3px; background: var(--key); }

.pale { --key: #a9afb0; }
.dotted::before { border: 2px dotted; border-radius: 50%; }

.quarter-1 { --key: rgb(124 184 206); }
.quarter-2 { --key: rgb(160 212 168); }
.quarter-3 { --key: rgb(246 218 112); }
.quarter-4 { --key: rgb(244 150 62); }
.overloaded { --key: rgb(214 30 70); }

.clear { --key: #6fdc9d; }
.crowded { --key: #f2b544; }
.cramped { --key: #4f5759; }

.stack { --gap: 0.75rem; padding-top: 0.75rem; padding-bottom: 0; }
.choices { --gap: 0.35rem; }
.choice span { max-width: 9rem; overflow: hidden; text-overflow: ellipsis; white-space: nowrap; }
.choice[aria-pressed="true"] { background: var(--primary); color: var(--primary-foreground); }
.remove { align-self: start; justify-self: start; color: var(--bad); }

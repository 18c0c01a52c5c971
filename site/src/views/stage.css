.tools { display: flex; flex-wrap: wrap; align-items: center; gap: 0.5rem; margin-bottom: 0.6rem; }

/* The scenery sets the picture's size, and the other layers lie over it. */
.picture { position: relative; overflow: hidden; border-radius: var(--radius); user-select: none; }

@media (max-width: 600px) { .tools button { padding-inline: 0.4rem; font-size: 0.78rem; } }
@media print { .tools { display: none; } }

.tools { display: flex; flex-wrap: wrap; align-items: center; gap: 0.5rem; margin-bottom: 0.6rem; }

/* The scenery sets the picture's size, and the other layers lie over it. */
.picture { position: relative; overflow: hidden; border-radius: var(--radius); user-select: none; }

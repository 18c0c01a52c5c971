.capacity { display: flex; flex-wrap: wrap; align-items: center; justify-content: space-between; gap: 0.6rem 0.3rem; }
.capacity p { margin: 0; }
strong { font-size: 1.25rem; font-variant-numeric: tabular-nums; }

/* The track is the cargo's color as far as the position holds, and striped past that. */
.gauge {
  position: relative;
  flex: 1 0 100%;
  height: 0.6rem;
  padding-inline: 0.5rem;
  border-radius: 1rem;
  background: repeating-linear-gradient(135deg, #d9483b66 0 3px, #d9483b18 3px 7px);
}

.fits { box-sizing: content-box; height: 100%; margin-left: -0.5rem; padding-left: 0.5rem; border-radius: 1rem 0 0 1rem; background: var(--cargo); }

.gauge input {
  appearance: none;
  position: absolute;
  inset: -0.6rem 0;
  width: 100%;
  height: 1.8rem;
  margin: 0;
  background: none;
  cursor: ew-resize;
}

.gauge input::-webkit-slider-runnable-track { background: none; }
.gauge input::-webkit-slider-thumb { background: var(--primary-text); box-shadow: 0 0 0 2px var(--card); }
.gauge input::-moz-range-track { background: none; }

.both-columns { grid-column: 1 / -1; }
.fields label.weekends { align-self: end; gap: 0.45rem; padding-block: 0.4rem; }

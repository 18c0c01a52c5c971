canvas {
  position: absolute;
  inset: 0;
  width: 100%;
  height: 100%;
  filter: drop-shadow(4px 0 3px #0006);
}

.faint { opacity: 0.6; }

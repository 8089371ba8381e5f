.sheet {
  position: relative;
  aspect-ratio: 3 / 2;
  container-type: inline-size;
  cursor: crosshair;
  touch-action: none;
  user-select: none;
  box-shadow: 0 0 0 1px rgb(61 50 48 / 0.25), 0 10px 28px -10px rgb(30 50 20 / 0.5);
}

/* Zoomed in, the sheet may cover the screen, so two fingers have to be able to get out. */
.zoomed {
  touch-action: pinch-zoom;
}

canvas,
svg {
  position: absolute;
  inset: 0;
  width: 100%;
  height: 100%;
}

svg {
  overflow: visible;
  pointer-events: none;
  fill: none;
  stroke-linecap: round;
  stroke-linejoin: round;
}

/* The goat may step off the sheet, but a brush's mark may not. */
.on-sheet {
  overflow: hidden;
}

.reach {
  stroke: #3d3230;
  stroke-width: 1.5;
  stroke-dasharray: 1 5;
  filter: drop-shadow(0 0 1px white);
}

.fence {
  stroke: #e9a800;
  stroke-width: 2;
}

.erased {
  stroke: var(--paper);
}

.nibbled {
  stroke: #ffd23f;
  opacity: 0.45;
}

.wash {
  stroke: #6f9f5a;
  opacity: 0.28;
}

.aim {
  stroke: #3f7d4e;
  stroke-width: 3;
  stroke-dasharray: 2 8;
}

.layer,
.memory {
  position: absolute;
  pointer-events: none;
}

.layer {
  inset: 0;
  width: 100%;
  height: 100%;
}

/* The veil makes the seams, and the sample that's shown over it, stand out. */
.seams {
  background: rgb(255 250 239 / 0.45);
}

.marked {
  fill: none;
  stroke: #1f4fd8;
  stroke-width: 1.8;
  stroke-linecap: round;
  filter: drop-shadow(0 0 1px white) drop-shadow(0 0 1px white);
}

.piece {
  stroke-width: 2.6;
}

.thread line {
  stroke-dasharray: 5 5;
}

.pin {
  fill: #1f4fd8;
}

.source {
  display: grid;
  grid-template-rows: auto 1fr;
  gap: 0.5rem;
  height: 11.6rem;
}

.source p {
  margin: 0;
  font-size: 0.8rem;
  font-variant-numeric: tabular-nums;
  text-align: center;
}

.waiting {
  display: grid;
  place-items: center;
  padding: 1.5rem;
  border: 1.5px dashed var(--border);
  border-radius: 0.9rem;
  text-align: center;
}

.map {
  position: relative;
  place-self: center;
}

.map > :global(canvas) {
  display: block;
  width: 100%;
}

.spot {
  position: absolute;
  width: 0.9rem;
  height: 0.9rem;
  translate: -50% -50%;
  border: 2.5px solid #1f4fd8;
  border-radius: 50%;
  box-shadow: 0 0 0 2px white;
}

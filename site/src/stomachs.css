.stomachs {
  display: grid;
  grid-template-columns: 1fr 1fr;
  gap: 0.5rem;
}

h2 {
  grid-column: 1 / -1;
}

.stomach {
  position: relative;
  height: 6rem;
  border: 1.5px dashed var(--border);
  border-radius: 0.9rem;
}

.stomach:has(canvas) {
  border-style: solid;
  background: var(--paper);
}

.stomach canvas {
  position: absolute;
  inset: 0.25rem;
  width: calc(100% - 0.5rem);
  height: calc(100% - 0.5rem);
  object-fit: contain;
}

.icon {
  position: absolute;
  top: -0.45rem;
  right: -0.35rem;
  border-radius: 50%;
  box-shadow: 0 0 0 1px var(--border);
}

.feed {
  width: 100%;
  height: 100%;
  padding: 0.5rem;
  border-radius: inherit;
  color: var(--muted-foreground);
  font-size: 0.85rem;
  text-align: center;
}

.nibs {
  display: grid;
  grid-template-columns: repeat(4, 1fr);
  gap: 0.35rem;
}

.nibs button {
  height: 3.1rem;
  padding: 0;
  background: var(--paper);
  color: var(--ink);
  box-shadow: 0 0 0 1px var(--border);
}

.nibs canvas {
  width: 2.75rem;
}

.nibs :global(svg) {
  width: 1.4rem;
  height: 1.4rem;
}

.nibs [aria-pressed="true"] {
  box-shadow: 0 0 0 2.5px var(--primary);
}

.inks {
  display: flex;
  justify-content: space-between;
  margin-block: 0.5rem;
}

.inks > * {
  width: 1.55rem;
  height: 1.55rem;
  min-height: 0;
  padding: 0;
  border-radius: 50%;
}

.inks [aria-pressed="true"] {
  box-shadow: 0 0 0 2px var(--card), 0 0 0 4px var(--primary);
}

/* The picker looks like a color wheel, so that it isn't taken for one more swatch. */
.inks input {
  border: 0;
  background: conic-gradient(red, yellow, lime, aqua, blue, magenta, red);
}

.inks input::-webkit-color-swatch {
  opacity: 0;
}

.inks input::-moz-color-swatch {
  opacity: 0;
}

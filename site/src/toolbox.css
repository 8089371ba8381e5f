.tools {
  display: grid;
  grid-auto-columns: 1fr;
  grid-auto-flow: column;
  gap: 0.35rem;
}

.tools button {
  flex-direction: column;
  gap: 0.2rem;
  height: auto;
  padding: 0.6rem 0 0.45rem;
  border-radius: 0.8rem;
  font-size: 0.85rem;
}

.tools :global(svg) {
  width: 1.4rem;
  height: 1.4rem;
}

.tools [aria-pressed="true"] {
  background: var(--primary);
  color: var(--primary-foreground);
}

.segmented {
  display: flex;
  width: 100%;
}

.segmented button {
  flex: 1;
  padding-inline: 0;
}

.tools {
  display: grid;
  grid-auto-columns: 1fr;
  grid-auto-flow: column;
  gap: 0.35rem;
}

.tools button {
  flex-direction: column;
  gap: 0.2rem;
  height: auto;
  padding: 0.6rem 0 0.45rem;
  border-radius: 0.8rem;
  font-size: 0.85rem;
}

.tools :global(svg) {
  width: 1.4rem;
  height: 1.4rem;
}

.tools [aria-pressed="true"] {
  background: var(--primary);
  color: var(--primary-foreground);
}

.settings {
  display: grid;
  gap: 0.5rem;
}

.settings label,
.settings > span {
  font-size: 0.85rem;
  font-weight: 500;
}

.segmented {
  display: flex;
  width: 100%;
}

.segmented button {
  flex: 1;
  padding-inline: 0;
}

.tools {
  display: grid;
  grid-template-columns: 1fr 1fr;
  gap: 0.5rem;
}

.tools button {
  display: grid;
  grid-template-columns: auto 1fr;
  align-items: center;
  gap: 0 0.6rem;
  padding: 0.5rem 0.75rem;
  border-radius: 0.7rem;
  box-shadow: inset 0 0 0 1px var(--line);
  line-height: 1.25;
  text-align: start;
}

.tools :global(svg) {
  grid-row: span 2;
  width: 1.5rem;
  height: 1.5rem;
  color: var(--tint);
}

.thread {
  --tint: #ff6b61;
}

.ice {
  --tint: var(--frost);
}

.tools button[aria-pressed="true"] {
  background: color-mix(in srgb, var(--tint) 14%, transparent);
  box-shadow: inset 0 0 0 2px var(--tint);
}

.edits {
  display: flex;
  justify-content: space-between;
}

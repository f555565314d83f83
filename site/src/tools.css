.tools {
  display: grid;
  grid-template-columns: 1fr 1fr;
  gap: 0.5rem;
}

.tools button {
  display: grid;
  grid-template-columns: auto 1fr;
  align-items: center;
  gap: 0 0.6rem;
  padding: 0.5rem 0.75rem;
  border-radius: 0.7rem;
  box-shadow: inset 0 0 0 1px var(--line);
  line-height: 1.25;
  text-align: start;
}

.tools :global(svg) {
  grid-row: span 2;
  width: 1.5rem;
  height: 1.5rem;
  color: var(--tint);
}

.thread {
  --tint: #ff6b61;
}

.ice {
  --tint: var(--frost);
}

.tools button[aria-pressed="true"] {
  background: color-mix(in srgb, var(--tint) 14%, transparent);
  box-shadow: inset 0 0 0 2px var(--tint);
}

/* Its width is capped so that Redo doesn't move sideways when a longer list brings a scroll bar. */
.edits {
  display: flex;
  justify-content: space-between;
  max-width: 22rem;
  touch-action: manipulation;
}

.prop {
  position: absolute;
  top: 0;
  width: 1px;
  visibility: hidden;
}

/* In a wide window its height doesn't depend on what's in it, so no step scrolls the panel. */
.threads {
  display: flex;
  flex: 1;
  flex-direction: column;
  gap: 0.75rem;
  min-height: 7rem;
}

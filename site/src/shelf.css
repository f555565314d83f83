.shelf {
  display: grid;
  grid-template-columns: repeat(6, minmax(0, 5.2rem));
  gap: 0.25rem;
}

button {
  display: grid;
  justify-items: center;
  gap: 0;
  padding: 0.3rem 0 0.25rem;
  border-radius: 0.7rem;
  color: var(--muted-foreground);
  font-size: 0.75rem;
  line-height: 1.2;
}

button:hover {
  background: rgb(255 255 255 / 0.05);
}

button[aria-pressed="true"] {
  background: rgb(255 176 64 / 0.12);
  box-shadow: inset 0 0 0 1px rgb(255 176 64 / 0.5);
  color: var(--foreground);
}

svg {
  width: 2.75rem;
  height: 2.75rem;
  overflow: visible;
}

.shadow {
  fill: #7a74b3;
}

.candy {
  fill: #f7a928;
  stroke: #c96a0e;
  stroke-width: 2.5;
  stroke-linejoin: round;
  filter: drop-shadow(0 0 4px rgb(255 150 40 / 0.6));
}

.stick {
  stroke: #d9b679;
  stroke-width: 4;
}

@media (forced-colors: active) {
  .shadow {
    fill: currentColor;
  }
}

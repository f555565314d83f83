.verdict {
  display: flex;
  flex: 1;
  flex-direction: column;
  align-items: center;
  justify-content: safe center;
  gap: 0.4rem;
  overflow-y: auto;
  text-align: center;
  animation: arrive 0.5s ease-out;
}

.verdict > * {
  margin: 0;
}

h2 {
  font-family: var(--font-heading);
  font-size: 1.6rem;
}

.likeness strong {
  color: var(--amber);
  font-family: var(--font-heading);
  font-size: 3.4rem;
  line-height: 1.1;
}

.stars {
  color: #7a74b3;
  line-height: 1;
}

.verdict .stars {
  font-size: 2rem;
  letter-spacing: 0.1em;
}

.won {
  color: var(--amber);
}

figure {
  display: grid;
  grid-template-columns: minmax(0, 1fr) auto;
  align-items: center;
  gap: 0.75rem;
  width: 100%;
  max-width: 22rem;
}

svg {
  width: 100%;
  max-height: 22vh;
}

ul {
  margin: 0;
  padding: 0;
  list-style: none;
  text-align: start;
}

li::before {
  content: "";
  display: inline-block;
  width: 0.7rem;
  height: 0.7rem;
  margin-inline-end: 0.45rem;
  border-radius: 0.2rem;
  background: var(--area);
}

path {
  fill: var(--area);
}

.shared {
  --area: var(--amber);
}

.spilled {
  --area: #d9483f;
}

.unfilled {
  --area: #655fa0;
}

@keyframes arrive {
  from {
    opacity: 0;
  }
}

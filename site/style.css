@import "stet/look";

@palette { color: #f5a524 }

:root {
  --font-heading: "Iowan Old Style", "Palatino Linotype", Palatino, Georgia, serif;
  --amber: #ffbe55;
  --frost: #bfe9ff;
  --jade: #4be39a;
  --panel: #1b1832;
  --line: rgb(255 255 255 / 0.1);
}

html,
body {
  background: #100e20;
}

.stall {
  display: grid;
  grid-template: auto minmax(0, 1fr) / minmax(0, 1fr);
  gap: 0.75rem;
  max-width: 96rem;
  height: 100dvh;
  min-height: 34rem;
  margin: auto;
  padding: 0.75rem 1.25rem 1.25rem;
  background: none;
}

.stall > header {
  display: flex;
  align-items: center;
  justify-content: space-between;
  gap: 0.5rem 1.5rem;
}

h1 {
  color: var(--amber);
  font-size: 2rem;
  font-weight: 600;
  letter-spacing: 0;
  white-space: nowrap;
}

main {
  display: grid;
  grid-template: minmax(0, 1fr) / minmax(0, 1fr) 22rem;
  gap: 1rem;
}

.stage {
  position: relative;
  overflow: hidden;
  border-radius: 1rem;
  background: #221a3a;
}

#stage {
  position: absolute;
  width: 100%;
  height: 100%;
  cursor: crosshair;
  touch-action: manipulation;
}

#stage:focus-visible {
  border-radius: inherit;
  outline-offset: -2px;
}

/* The keys are explained once someone tabs to the canvas. */
.keys {
  position: absolute;
  inset: 0.6rem 1rem auto;
  color: #cfc8dd;
  font-size: 0.85rem;
  pointer-events: none;
}

#stage:not(:focus-visible) + .keys {
  display: none;
}

.words {
  position: absolute;
  inset: auto 0.5rem 0.5rem;
  display: grid;
  justify-items: center;
  gap: 0.3rem;
  pointer-events: none;
}

.caption {
  margin: 0;
  padding: 0.3rem 0.9rem;
  border-radius: 1rem;
  background: rgb(16 14 32 / 0.78);
  color: #f3e6d2;
  font-size: 0.9rem;
  line-height: 1.3;
  text-align: center;
}

.caption.complaint {
  background: #9c1f24;
  color: white;
}

.panel {
  display: flex;
  flex-direction: column;
  gap: 0.75rem;
  overflow-y: auto;
  padding: 0.9rem;
  border-radius: 1rem;
  background: var(--panel);
}

.swelling {
  margin: auto;
  color: var(--amber);
  font-family: var(--font-heading);
  font-size: 2rem;
  font-style: italic;
}

.pair {
  display: flex;
  gap: 0.5rem;
}

.pair button {
  flex: 1;
}

button.quiet {
  border-color: transparent;
  border-radius: 0.6rem;
  background: #2e2a52;
  white-space: nowrap;
}

button.quiet:hover {
  background: #3b3668;
}

button.main {
  flex: none;
  height: 3rem;
  border-radius: 0.7rem;
  font-size: 1.1rem;
  font-weight: 600;
}

@media (max-width: 52rem) {
  .stall {
    display: flex;
    flex-direction: column;
    height: auto;
    padding: 0.6rem 0.6rem 1.5rem;
  }

  .stall > header {
    flex-direction: column;
  }

  .stall > header p {
    display: none;
  }

  h1 {
    font-size: 1.5rem;
  }

  main {
    grid-template: auto auto / minmax(0, 1fr);
    gap: 0.6rem;
  }

  .stage {
    height: clamp(17rem, 56svh, 110vw);
  }

  .panel button.main {
    order: -1;
  }
}

/* This leaves room for the master's card, where that's fixed to the foot of the window. */
@media (max-width: 52rem), (max-height: 34rem) {
  html:has(.tip) {
    padding-bottom: 5rem;
    scroll-padding-bottom: 5rem;
  }
}

/* The look exempts a pressed button from a contrast theme's colors, so the page's own would show on
   the theme's background. These outrank them all. */
@media (forced-colors: active) {
  [aria-pressed="true"] {
    background: Highlight !important;
    box-shadow: none !important;
  }

  [aria-pressed="true"],
  [aria-pressed="true"] * {
    color: HighlightText !important;
  }
}

dialog {
  background: var(--panel);
}

.toasts {
  --toasts-inset: 1rem 1rem auto auto;
}

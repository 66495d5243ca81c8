.flying {
  position: fixed;
  inset: 0;
  user-select: none;
  -webkit-user-select: none;
}

canvas {
  touch-action: none;
}

/* A zoom outlasts the screen that it was made on, and only a pinch can undo it. */
.zoomed canvas {
  touch-action: pinch-zoom;
}

.flying::before {
  content: "";
  position: absolute;
  z-index: 1;
  inset: 0;
  background: radial-gradient(ellipse at center, transparent 25%, #04060dcc);
  pointer-events: none;
}

/* A drag may start on any of the words that lie over the canvas. */
header,
footer,
.instructions {
  position: absolute;
  z-index: 2;
  inset-inline: 0;
  pointer-events: none;
}

header {
  display: flex;
  align-items: center;
  gap: 0.4rem;
  padding: 0.9rem clamp(0.9rem, 2.5vw, 1.75rem);
}

header button {
  pointer-events: auto;
}

h1 {
  flex: 1;
  font-size: 1.3rem;
}

[role="timer"] {
  margin-inline-end: 0.4rem;
  color: var(--soft);
  font-variant-numeric: tabular-nums;
}

.late {
  color: #ffb199;
}

footer {
  bottom: 0;
  padding: 2rem 1.25rem 3vh;
  background: linear-gradient(transparent, #070b16e0 55%);
  text-align: center;
}

[role="status"] {
  font-size: 1rem;
}

/* The newest lines stay in view, and older ones fade out at the top. */
.transcript {
  display: flex;
  flex-direction: column;
  justify-content: flex-end;
  max-width: 42rem;
  height: min(4.2em, 15vh);
  margin: 0.5rem auto 0;
  overflow: hidden;
  font: italic clamp(1.1rem, 2.2vw, 1.55rem) / 1.4 var(--font-heading);
  mask-image: linear-gradient(transparent, black 40%);
}

.instructions {
  bottom: 0;
  display: grid;
  gap: 0.7rem;
  padding: 6vh 1.25rem 6vh;
  background: linear-gradient(transparent, #070b16e8 35%);
  color: var(--soft);
  font-size: 1rem;
  text-align: center;
  text-wrap: balance;
}

.lead {
  color: var(--foreground);
  font: clamp(1.25rem, min(3vw, 5vh), 1.9rem) / 1.25 var(--font-heading);
}

.lead em {
  white-space: nowrap;
}

.keys {
  display: flex;
  flex-wrap: wrap;
  align-items: center;
  justify-content: center;
  gap: 0.5rem 1.75rem;
  margin: 0.4rem 0 0;
  padding: 0;
}

.keys li {
  display: flex;
  align-items: center;
  gap: 0.4rem;
  margin: 0;
}

kbd {
  display: grid;
  place-items: center;
  width: 2rem;
  height: 2rem;
  color: var(--foreground);
  font-size: 1.1rem;
}

.fingers {
  display: none;
  color: var(--foreground);
}

.menu {
  display: grid;
  gap: 0.6rem;
}

.pair {
  display: grid;
  grid-template-columns: 1fr 1fr;
  gap: inherit;
}

.menu h2 {
  margin-bottom: 0.5rem;
  font: italic 1.4rem / 1.2 var(--font-heading);
  text-align: center;
}

@media (pointer: coarse) {
  .keys {
    display: none;
  }

  .fingers {
    display: block;
  }
}

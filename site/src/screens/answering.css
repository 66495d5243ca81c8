.open {
  justify-self: start;
  margin-top: 0.4rem;
}

.sent {
  display: grid;
  gap: 0.8rem;
  margin-top: 0.5rem;
  padding-inline-start: 1rem;
  border-inline-start: 2px solid var(--gold);
  outline: none;
}

/* It hangs from the top, so that no word moves from under a finger as the answer grows. */
.picker {
  inset: 0;
  width: min(40rem, 100vw - 1rem);
  max-width: none;
  max-height: 94dvh;
  margin: 3dvh auto auto;
  padding: 0;
}

.sheet {
  display: flex;
  flex-direction: column;
  gap: 0.8rem;
  max-height: calc(94dvh - 2px);
  padding: clamp(0.8rem, 3vw, 1.4rem);
}

h2 {
  font: 1.6rem / 1.3 var(--font-heading);
  outline: none;
}

.last {
  display: grid;
  grid-template-columns: minmax(0, 1fr) auto;
  align-items: center;
  column-gap: 0.6rem;
  padding-inline-start: 0.7rem;
  border-inline-start: 2px solid var(--gold);
}

.last button {
  grid-area: 1 / 2 / 3;
}

.last-words {
  font: 1.05rem / 1.3 var(--font-heading);
}

.shortfall {
  grid-column: 1 / -1;
  font-size: 0.8rem;
}

.offered {
  display: flex;
  flex-wrap: wrap;
  gap: 0.35rem;
  min-height: 3rem;
  margin: -4px;
  padding: 4px;
  overflow-y: auto;
}

.word {
  min-width: 2.25rem;
  min-height: 2.25rem;
  border-radius: 6px;
  font: 1.1rem / 1 var(--font-heading);
  text-align: center;
  cursor: pointer;
  touch-action: manipulation;
}

.stray {
  font-style: italic;
}

.offered .word {
  padding-inline: 0.55rem;
  border: 1px solid transparent;
  background: #ffffff12;
}

.offered [aria-pressed="true"] {
  border: 1px dashed;
  background: none;
}

.offered [aria-disabled="true"] {
  opacity: 0.4;
  cursor: default;
}

.draft {
  display: flex;
  flex: none;
  flex-wrap: wrap;
  align-content: center;
  min-height: 5.5rem;
  padding: 0.4rem 0.8rem;
  border: 1px solid var(--rule);
  border-radius: var(--radius);
  outline: none;
  background: var(--night);
}

.draft .word {
  min-width: 1.5rem;
  padding-inline: 0.2rem;
  font-size: 1.35rem;
}

/* With "Last time" above them, the words on offer may have to scroll, and would slide if this
   changed size. So its rows share one height. */
.last ~ .draft {
  align-content: stretch;
  height: 5.5rem;
  overflow-y: auto;
}

.last ~ .draft .word {
  min-height: 1.5rem;
}

.last ~ .draft p {
  align-self: center;
}

@media (hover: hover) {
  .draft .word:hover {
    text-decoration: line-through 1px;
  }

  .offered .word:not([aria-disabled="true"]):hover {
    background: #ffffff26;
  }
}

footer {
  display: flex;
  align-items: center;
  gap: 0.5rem;
}

footer p {
  margin-inline-end: auto;
  color: var(--soft);
}

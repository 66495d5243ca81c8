.open {
  justify-self: start;
  margin-top: 0.4rem;
}

.sent {
  display: grid;
  gap: 0.8rem;
  margin-top: 0.5rem;
  padding-inline-start: 1rem;
  border-inline-start: 2px solid var(--gold);
  outline: none;
}

.picker {
  inset: 0;
  width: min(40rem, 100vw - 1rem);
  max-width: none;
  max-height: 94dvh;
  margin: 3dvh auto auto;
  padding: 0;
}

/* Where there's too little room, the words on offer scroll, down to two rows, and then last time's
   words do. */
.sheet {
  --gap: 0.8rem;
  --two-rows: 4.85rem;
  display: grid;
  grid-template:
    "header" auto
    "last" minmax(0, auto)
    "offered" minmax(var(--two-rows), 1fr)
    "draft" auto
    "footer" auto / minmax(0, 1fr);
  max-height: calc(94dvh - 2px);
  padding: clamp(0.8rem, 3vw, 1.4rem);
}

header {
  grid-area: header;
  margin-bottom: var(--gap);
}

h2 {
  font: 1.6rem / 1.3 var(--font-heading);
  outline: none;
}

.last {
  grid-area: last;
  display: grid;
  grid-template: auto minmax(0, 1fr) / minmax(0, 1fr) auto;
  align-items: center;
  column-gap: 0.6rem;
  margin-bottom: var(--gap);
  padding-inline-start: 0.7rem;
  border-inline-start: 2px solid var(--gold);
}

.last button {
  grid-area: 1 / 2 / 3;
}

.last-words {
  max-height: 100%;
  overflow-y: auto;
  font: 1.05rem / 1.3 var(--font-heading);
}

.shortfall {
  grid-column: 1 / -1;
  font-size: 0.8rem;
}

.offered {
  grid-area: offered;
  display: flex;
  flex-wrap: wrap;
  align-content: start;
  gap: 0.35rem;
  margin: -4px;
  padding: 4px;
  overflow-y: auto;
}

.word {
  min-width: 2.25rem;
  min-height: 2.25rem;
  border-radius: 6px;
  font: 1.1rem / 1 var(--font-heading);
  text-align: center;
  cursor: pointer;
  touch-action: manipulation;
}

.offered .word {
  padding-inline: 0.55rem;
  border: 1px solid transparent;
  background: #ffffff12;
}

.offered [aria-pressed="true"] {
  border: 1px dashed;
  background: none;
}

.offered [aria-disabled="true"] {
  opacity: 0.4;
  cursor: default;
}

/* The words on offer may have to scroll, and would slide if this changed size. So its rows share
   one height. */
.draft {
  grid-area: draft;
  display: flex;
  flex-wrap: wrap;
  height: 5.5rem;
  margin-block: var(--gap);
  padding: 0.4rem 0.8rem;
  overflow-y: auto;
  border: 1px solid var(--rule);
  border-radius: var(--radius);
  outline: none;
  background: var(--night);
}

.draft .word {
  min-width: 1.5rem;
  min-height: 1.5rem;
  padding-inline: 0.2rem;
  font-size: clamp(1.05rem, 7vw - 0.35rem, 1.35rem);
}

.draft p {
  align-self: center;
}

@media (hover: hover) {
  .draft .word:hover {
    text-decoration: line-through 1px;
  }

  .offered .word:not([aria-disabled="true"]):hover {
    background: #ffffff26;
  }
}

footer {
  grid-area: footer;
  display: flex;
  align-items: center;
  gap: 0.5rem;
}

footer p {
  margin-inline-end: auto;
  color: var(--soft);
}

/* On a phone's side, the answer and its buttons go beside the words, which take the footer's row
   for their second. */
@media (max-height: 32rem) and (min-width: 36rem) {
  .picker {
    width: min(52rem, 100vw - 1rem);
  }

  .sheet {
    --gap: 0.5rem;
    grid-template:
      "header header" auto
      "last draft" minmax(0, auto)
      "offered draft" minmax(calc(var(--two-rows) / 2), 1fr)
      "offered footer" auto / minmax(0, 3fr) minmax(16.5rem, 2fr);
    column-gap: 0.8rem;
    height: calc(94dvh - 2px);
    padding: 0.8rem;
  }

  header {
    display: flex;
    align-items: baseline;
    gap: 0.8rem;
  }

  .draft {
    align-content: safe center;
    height: auto;
    margin-top: 0;
  }

  .draft .word {
    min-height: 1.9rem;
  }
}

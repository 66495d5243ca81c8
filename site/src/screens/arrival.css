.arrival {
  position: fixed;
  inset: 0;
  display: grid;
  grid-template: minmax(0, 1fr) / minmax(0, 1fr) min(38rem, 52%);
}

article {
  --edge: clamp(1rem, 2.6vw, 2.25rem);
  display: flex;
  flex-direction: column;
  gap: 1.1rem;
  padding: 1.4rem var(--edge) 0;
  overflow-y: auto;
  scroll-padding-bottom: 5rem;
  border-inline-start: 1px solid var(--rule);
  background: var(--panel);
}

article > header {
  display: grid;
  gap: 0.3rem;
}

h1 {
  font-size: clamp(1.7rem, 3vw, 2.2rem);
  outline: none;
}

.question,
.verdict {
  font: 1.15rem / 1.35 var(--font-heading);
}

.verdict {
  color: var(--soft);
}

.figures {
  display: flex;
  justify-content: space-between;
  gap: 0.75rem;
  margin: 0;
  padding-block: 0.7rem;
  border-block: 1px solid var(--rule);
}

dt {
  color: var(--soft);
  font-size: 0.78rem;
  font-weight: 400;
}

dd {
  margin: 0;
  font: 1.45rem / 1.2 var(--font-heading);
}

.figures > :first-child dd {
  color: var(--gold);
}

footer {
  position: sticky;
  bottom: 0;
  display: flex;
  flex-wrap: wrap;
  gap: 0.5rem;
  margin: auto calc(-1 * var(--edge)) 0;
  padding: 0.75rem var(--edge);
  border-top: 1px solid var(--rule);
  background: inherit;
}

.copy {
  margin-inline-start: auto;
}

@media (max-width: 64rem) {
  footer {
    gap: 0.3rem;
  }

  footer button {
    padding-inline: 0.5rem;
    font-size: 0.85rem;
  }
}

/* This leaves room for five buttons in one row. */
@media (max-width: 27rem) {
  footer {
    padding-inline: 0.5rem;
  }

  footer button {
    padding-inline: 0.35rem;
  }
}

@media (orientation: portrait) {
  .arrival {
    grid-template: 44% minmax(0, 1fr) / minmax(0, 1fr);
  }

  article {
    padding-top: 1rem;
    border-inline-start: none;
  }
}

.title {
  position: fixed;
  inset: 0;
}

.cover {
  position: absolute;
  inset: 0;
  display: flex;
  padding: 1.5rem 6vw;
  overflow-y: auto;
  background: linear-gradient(90deg, #070b16f2 40%, transparent 60%);
}

.words {
  display: grid;
  grid-template-columns: minmax(0, 1fr);
  gap: clamp(0.9rem, 3vh, 1.75rem);
  width: min(29rem, 52%);
  margin-block: auto;
}

h1 {
  font-size: clamp(2.4rem, min(6.4vw, 11vh), 5.2rem);
  line-height: 0.98;
}

h1 em {
  display: block;
  text-shadow: 0 0 0.6em #f2c65c55;
}

p {
  color: #c9d1e6;
  font: clamp(1rem, 1.6vw, 1.25rem) / 1.45 var(--font-heading);
}

ol,
li {
  margin: 0;
  padding: 0;
  list-style: none;
}

.night {
  display: flex;
  align-items: baseline;
  justify-content: start;
  gap: 0.7rem;
  width: 100%;
  margin-top: 0.35rem;
  padding: 0.6rem 1rem;
  border: 1px solid var(--rule);
  border-radius: var(--radius);
  background: var(--panel);
  color: var(--soft);
  white-space: nowrap;
  cursor: pointer;
}

.night:hover {
  border-color: var(--gold);
}

.night small {
  overflow: hidden;
  color: inherit;
  text-overflow: ellipsis;
}

.name {
  color: var(--foreground);
  font: 1.2rem / 1.3 var(--font-heading);
}

.note {
  margin-inline-start: auto;
  color: var(--gold);
  font-weight: 600;
}

.next {
  background: var(--gold);
}

.next,
.next span {
  color: #221803;
}

@media (orientation: portrait) {
  .cover {
    padding: 1.1rem;
    background: linear-gradient(transparent 20%, #070b16f2 35%);
  }

  .words {
    gap: 0.8rem;
    width: min(32rem, 100%);
    margin: auto auto 0;
  }
}

h2 {
  margin-bottom: 0.35rem;
}

header {
  display: flex;
  flex-wrap: wrap;
  align-items: baseline;
  justify-content: space-between;
  color: var(--soft);
}

.line {
  font: 1.1rem / 1.45 var(--font-heading);
}

.received {
  padding: 0.9rem 1.2rem 1rem;
  border: 1px solid var(--rule);
  border-radius: var(--radius);
  background: var(--night);
}

.received .line {
  color: var(--soft);
  font-size: clamp(1.1rem, 1.7vw, 1.35rem);
}

.word {
  display: inline;
  min-width: 0;
  min-height: 0;
  margin: 0 -0.14em;
  padding: 0 0.14em;
  border-radius: 4px;
  font: inherit;
  cursor: pointer;
}

.word:hover,
.word[aria-pressed="true"] {
  background: #ffffff26;
}

.drowned,
.missed {
  color: #7883a3;
}

.drowned {
  text-decoration: line-through #ff9db4c0 1px;
}

.voices {
  margin: 0;
  padding: 0;
  color: var(--soft);
}

.voices li {
  display: flex;
  justify-content: space-between;
  gap: 1rem;
  margin: 0.25rem 0;
}

.count {
  white-space: nowrap;
}

.map {
  display: grid;
  grid-template: minmax(0, 1fr) auto / minmax(0, 1fr);
}

.picture {
  position: relative;
  outline: none;
}

.picture .eyebrow {
  position: absolute;
  inset: 1.4rem auto auto 1rem;
  max-width: 7rem;
}

.caption {
  position: absolute;
  inset: auto 0.75rem 0.5rem;
  display: flex;
  align-items: center;
  justify-content: space-between;
  gap: 0.5rem;
  max-width: 36rem;
  margin-inline: auto;
  padding: 0.55rem 0.4rem 0.55rem 0.9rem;
  border: 1px solid var(--rule);
  border-radius: var(--radius);
  background: var(--panel);
  font-size: clamp(0.8rem, 1.3vw, 0.98rem);
}

.controls {
  display: flex;
  align-items: center;
  gap: 0.9rem;
  padding: clamp(0.35rem, 1vw, 0.75rem) 1rem;
  border-top: 1px solid var(--rule);
  background: var(--night);
}

.controls button {
  min-width: 6.2rem;
}

.controls input {
  flex: 1;
  min-width: 0;
}

.clock {
  min-width: 2.8rem;
  color: var(--soft);
  font-variant-numeric: tabular-nums;
  text-align: end;
}

@media (max-width: 52rem) {
  .picture .eyebrow {
    display: none;
  }
}

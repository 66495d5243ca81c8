.map {
  display: grid;
  grid-template: minmax(0, 1fr) auto / minmax(0, 1fr);
}

.picture {
  position: relative;
}

.picture .eyebrow {
  position: absolute;
  inset: 1rem auto auto 1.25rem;
  max-width: min(16rem, 30vw);
}

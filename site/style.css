@import "stet/look";

@palette { color: #f2c65c; gray: cool }

:root {
  --font-heading: "Iowan Old Style", "Palatino Linotype", Palatino, Georgia, "Liberation Serif", serif;
  --radius: 10px;
  --night: #070b16;
  --panel: #0f1526;
  --secondary: light-dark(#e4e8f4, #232c47);
  --gold: hsl(44 90% 70%);
  --soft: #a9b3cc;
  --rule: #ffffff1c;
}

body {
  background: var(--night);
}

dialog {
  width: 19rem;
  background: var(--panel);
}

.toasts {
  --toasts-inset: auto 1rem 4.5rem auto;
}

.toast {
  background: var(--secondary);
}

canvas {
  position: absolute;
  inset: 0;
  width: 100%;
  height: 100%;
}

h1,
h2,
h3,
p {
  margin: 0;
}

h1,
h2 {
  font-weight: 400;
}

em {
  color: var(--gold);
}

.eyebrow {
  display: block;
  color: var(--soft);
  font: 600 0.7rem / 1.5 var(--font-sans);
  letter-spacing: 0.14em;
  text-transform: uppercase;
}

@import "stet/look";

@palette { color: #f2c65c; gray: cool }

:root {
  --font-heading: "Iowan Old Style", "Palatino Linotype", Palatino, Georgia, "Liberation Serif", serif;
  --radius: 10px;
  --night: #070b16;
  --gold: hsl(44 90% 70%);
  --soft: #a9b3cc;
  --rule: #ffffff1c;
}

body {
  background: var(--night);
}

canvas {
  position: absolute;
  inset: 0;
  width: 100%;
  height: 100%;
}

@import "stet/look";

@palette { color: #35b8f0 }

:root {
  --radius: 14px;
  --font-sans: ui-rounded, "Nunito", "Trebuchet MS", system-ui, sans-serif;
  --font-heading: var(--font-sans);
}

body { background: #0b1320 }

main {
  display: grid;
  grid-template-rows: auto minmax(0, 1fr);
  gap: 10px;
  height: 100dvh;
  padding: 10px 14px;
}

h1 { margin: 0; font-size: 1.3rem }

/* The canvas is as large as fits, and always has the wall's shape. */
.stage { container-type: size; display: grid; place-items: center }

canvas {
  width: min(100cqw, 100cqh * 5 / 3);
  aspect-ratio: 5 / 3;
  border-radius: 18px;
  touch-action: none;
}

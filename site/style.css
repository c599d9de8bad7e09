@import "stet/look";

@palette { color: #f5b942; gray: neutral }

/* The whole window is a green cutting mat, whose lines show through the film. */
.bench {
  --line: rgb(190 255 240 / 0.05);
  --rule: rgb(190 255 240 / 0.09);
  display: grid;
  grid-template: auto minmax(0, 1fr) auto / minmax(0, 1fr);
  height: 100dvh;
  min-height: 20rem;
  color: #eefaf7;
  background:
    radial-gradient(120% 110% at 35% 30%, transparent 35%, rgb(0 12 16 / 0.6)),
    linear-gradient(var(--rule) 1px, transparent 0) center / 120px 120px,
    linear-gradient(90deg, var(--rule) 1px, transparent 0) center / 120px 120px,
    linear-gradient(var(--line) 1px, transparent 0) center / 24px 24px,
    linear-gradient(90deg, var(--line) 1px, transparent 0) center / 24px 24px,
    #0d4f57;
}

canvas {
  display: block;
  width: 100%;
  height: 100%;
  touch-action: none;
}

@import "stet/look";

@palette { color: #f5b942; gray: neutral }

/* The whole window is a green cutting mat, whose lines show through the film. */
.bench {
  --amber: #f5b942;
  --quiet: #a9d3d1;
  --line: rgb(190 255 240 / 0.05);
  --rule: rgb(190 255 240 / 0.09);
  display: grid;
  grid-template: auto minmax(0, 1fr) auto / minmax(0, 1fr);
  height: 100dvh;
  min-height: 20rem;
  color: #eefaf7;
  background:
    radial-gradient(120% 110% at 35% 30%, transparent 35%, rgb(0 12 16 / 0.6)),
    linear-gradient(var(--rule) 1px, transparent 0) center / 120px 120px,
    linear-gradient(90deg, var(--rule) 1px, transparent 0) center / 120px 120px,
    linear-gradient(var(--line) 1px, transparent 0) center / 24px 24px,
    linear-gradient(90deg, var(--line) 1px, transparent 0) center / 24px 24px,
    #0d4f57;
}

canvas {
  display: block;
  width: 100%;
  height: 100%;
  touch-action: none;
  cursor: crosshair;
  -webkit-tap-highlight-color: transparent;
}

canvas:focus-visible { outline: 2px solid rgb(245 185 66 / 0.4); outline-offset: -4px; border-radius: 1rem }

.bench > header {
  display: flex;
  align-items: center;
  gap: 1rem 2rem;
  justify-content: space-between;
  width: min(100%, 72rem);
  margin-inline: auto;
  padding: 1rem 1.75rem 0;
}

h1 {
  font: 600 1.5rem/1.2 ui-rounded, "Iowan Old Style", Georgia, serif;
  letter-spacing: -0.01em;
}

hgroup p {
  margin: 0.15rem 0 0;
  color: var(--quiet);
}

hgroup span + span::before { content: " · " }

.tally {
  display: flex;
  gap: 1.75rem;
  margin: 0;
}

.tally div {
  display: flex;
  flex-direction: column-reverse;
  min-width: 3.75rem;
}

.tally dt {
  color: var(--quiet);
  font-size: 0.8rem;
}

/* Each count has a little picture of its kind of pocket. */
.tally dt::before {
  content: "";
  display: inline-block;
  width: 0.7em;
  height: 0.7em;
  margin-right: 0.4em;
  border: 1px solid;
  border-radius: 1em;
}

.tally .whole dt::before { background: radial-gradient(at 30% 30%, #fff, #6cc3d0 70%) }
.tally .joined dt::before { width: 1.3em; border-color: var(--amber); background: #f5b94280 }
.tally .popped dt::before { border-style: dashed }

.tally dd {
  margin: 0;
  font-size: 1.7rem;
  font-weight: 600;
  font-variant-numeric: tabular-nums;
  line-height: 1.1;
}

.bench > footer {
  display: grid;
  grid-template: "advice advice advice" auto "gauge tools actions" auto / 1fr auto 1fr;
  align-items: center;
  gap: 0.5rem 1.5rem;
  width: min(100%, 72rem);
  margin-inline: auto;
  padding: 0 1.75rem 1rem;
}

.advice {
  grid-area: advice;
  margin: 0;
  text-align: center;
}

/* These are the key to what the lamp shows. */
.advice i {
  display: inline-block;
  height: 0.8em;
  margin-inline: 0.5em;
  vertical-align: -0.05em;
}

.films i {
  width: 4rem;
  border-radius: 1em;
  background: linear-gradient(90deg, rgb(255 110 170), rgb(60 90 220));
}

.stitches i {
  width: 1em;
  margin-left: 1.5em;
  background: repeating-linear-gradient(#ffcf5c 0 20%, transparent 0 40%);
}

.tools {
  grid-area: tools;
  height: auto;
  padding: 0.25rem;
  border-radius: 2rem;
  background: rgb(0 20 24 / 0.55);
}

.tools button {
  height: 2.75rem;
  padding-inline: 1.1rem;
  border-radius: 2rem;
  color: inherit;
  font-size: 1rem;
}

.tools button[aria-pressed="true"] {
  background: #eefaf7;
  color: #08353b;
}

.gauge {
  grid-area: gauge;
  max-width: 17rem;
  font-size: 0.8rem;
}

.gauge label {
  --fill: #bfeff5;
  display: flex;
  align-items: center;
  gap: 0.4rem;
  margin: 0;
  font-size: inherit;
}

.gauge .seam { --fill: var(--amber) }
.gauge span { flex: 0 0 2.4rem }
.gauge .number { text-align: end }

.gauge progress {
  flex: 1;
  width: 0;
  min-width: 0;
  height: 0.4rem;
  background: rgb(0 20 24 / 0.55);
}

.gauge progress::-webkit-progress-bar { background: none }
.gauge progress::-webkit-progress-value { background: var(--fill); transition: none }
.gauge progress::-moz-progress-bar { background: var(--fill) }

.gauge p {
  margin: 0.1rem 0 0;
  color: var(--quiet);
  white-space: nowrap;
}

.actions {
  grid-area: actions;
  display: flex;
  justify-content: end;
  gap: 0.4rem;
}

.actions button {
  min-width: 2.5rem;
  height: 2.5rem;
  border-color: transparent;
  border-radius: 2rem;
  background: rgb(0 20 24 / 0.55);
  color: inherit;
}

.actions button:hover { background: rgb(0 20 24 / 0.85) }

.actions button[aria-pressed="true"] { color: var(--amber) }

.toasts { --toasts-inset: auto 1rem 7.5rem auto }

.help {
  width: min(34rem, 100vw - 2rem);
  max-width: none;
  background: #0a2f35;
}

.help h2 { outline: none }
.help p { margin: 0.6rem 0; color: #cfe8e5 }
.help .shortcuts { margin-block: 0.75rem 1.25rem }

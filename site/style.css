@import "stet/look";

@palette { color: #f5b942; gray: neutral }

/* The whole window is a green cutting mat, whose lines show through the film. */
.bench {
  --amber: #f5b942;
  --well: #07282d;
  --quiet: #a9d3d1;
  --line: rgb(190 255 240 / 0.05);
  --rule: rgb(190 255 240 / 0.09);
  display: grid;
  grid-template: auto minmax(0, 1fr) auto / minmax(0, 1fr);
  height: 100dvh;
  min-height: 20rem;
  overflow: clip;
  user-select: none;
  -webkit-user-select: none;
  color: #eefaf7;
  background:
    radial-gradient(120% 110% at 35% 30%, transparent 35%, rgb(0 12 16 / 0.6)),
    linear-gradient(var(--rule) 1px, transparent 0) center / 120px 120px,
    linear-gradient(90deg, var(--rule) 1px, transparent 0) center / 120px 120px,
    linear-gradient(var(--line) 1px, transparent 0) center / 24px 24px,
    linear-gradient(90deg, var(--line) 1px, transparent 0) center / 24px 24px,
    #0d4f57;
}

#sheet {
  position: relative;
  touch-action: none;
  cursor: crosshair;
  -webkit-tap-highlight-color: transparent;
}

#sheet:focus-visible { outline: 2px solid rgb(245 185 66 / 0.4); outline-offset: -4px; border-radius: 1rem }

/* The canvas runs on under the header and the footer. */
canvas {
  position: absolute;
  inset: -10rem 0;
  width: 100%;
  height: calc(100% + 20rem);
  pointer-events: none;
}

.bench > header, .bench > footer {
  z-index: 1;
  text-shadow: 0 1px 3px #06282d;
}

.bench button { text-shadow: none }

.bench > header {
  display: flex;
  align-items: center;
  gap: 1rem 2rem;
  justify-content: space-between;
  width: min(100%, 72rem);
  margin-inline: auto;
  padding: 1rem 1.75rem 0;
}

h1 {
  font: 600 1.5rem/1.2 ui-rounded, "Iowan Old Style", Georgia, serif;
  letter-spacing: -0.01em;
}

hgroup p {
  margin: 0.15rem 0 0;
  color: var(--quiet);
}

/* If this wrapped as the total grew, the sheet would shift under the player's finger. */
hgroup { min-width: 0; max-width: 100% }
hgroup p { overflow: hidden; text-overflow: ellipsis; white-space: nowrap }

.tally {
  display: flex;
  gap: 1.75rem;
  margin: 0;
}

.tally div {
  display: flex;
  flex-direction: column-reverse;
  min-width: 3.75rem;
}

.tally dt {
  color: var(--quiet);
  font-size: 0.8rem;
}

/* Each count has a little picture of its kind of pocket. */
.tally dt::before {
  content: "";
  display: inline-block;
  width: 0.7em;
  height: 0.7em;
  margin-right: 0.4em;
  border: 1px solid;
  border-radius: 1em;
}

.tally .whole dt::before { background: radial-gradient(at 30% 30%, #fff, #6cc3d0 70%) }
.tally .joined dt::before { width: 1.3em; border-color: var(--amber); background: #f5b94280 }
.tally .popped dt::before { border-style: dashed }

.tally dd {
  margin: 0;
  font-size: 1.7rem;
  font-weight: 600;
  font-variant-numeric: tabular-nums;
  line-height: 1.1;
}

.bench > footer {
  display: grid;
  grid-template: "gauge advice rolls" auto "gauge tools actions" auto / 1fr auto 1fr;
  align-items: center;
  gap: 0.5rem 1.5rem;
  width: min(100%, 72rem);
  margin-inline: auto;
  padding: 0 1.75rem 1rem;
}

.advice {
  grid-area: advice;
  margin: 0;
  text-align: center;
}

/* These are the key to what the lamp shows. */
.advice i {
  display: inline-block;
  height: 0.8em;
  margin-inline: 0.5em;
  vertical-align: -0.05em;
}

.films i {
  width: 4rem;
  border-radius: 1em;
  background: linear-gradient(90deg, rgb(255 110 170), rgb(60 90 220));
}

.stitches i {
  width: 1em;
  margin-left: 1.5em;
  background: repeating-linear-gradient(#ffcf5c 0 20%, transparent 0 40%);
}

.tools, .rolls {
  height: auto;
  padding: 0.25rem;
  border-radius: 2rem;
  background: var(--well);
}

.tools { grid-area: tools; justify-self: center }
.rolls { grid-area: rolls; justify-self: end }

.tools button, .rolls button {
  height: 2.75rem;
  padding-inline: 1.1rem;
  border-radius: 2rem;
  color: inherit;
  font-size: 1rem;
}

.rolls button { height: 1.75rem; padding-inline: 0.7rem; font-size: 0.875rem }

.tools .drawn {
  width: 1.15em;
  height: 1.15em;
  fill: none;
  stroke: currentColor;
  stroke-width: 2;
  stroke-linecap: round;
  stroke-linejoin: round;
}

:is(.tools, .rolls) button[aria-pressed="true"] {
  background: #eefaf7;
  color: #08353b;
}

.gauge {
  grid-area: gauge;
  align-self: end;
  max-width: 17rem;
  font-size: 0.8rem;
}

.gauge label {
  --fill: #bfeff5;
  display: flex;
  align-items: center;
  gap: 0.4rem;
  margin: 0;
  font-size: inherit;
}

.gauge .seam { --fill: var(--amber) }
.gauge span { flex: 0 0 2.4rem }
.gauge .number { text-align: end }

.gauge progress {
  flex: 1;
  width: 0;
  min-width: 0;
  height: 0.4rem;
  background: var(--well);
}

.gauge progress::-webkit-progress-bar { height: 100%; background: none }
.gauge progress::-webkit-progress-value { background: var(--fill); transition: none }
.gauge progress::-moz-progress-bar { background: var(--fill) }

.gauge p {
  margin: 0.1rem 0 0;
  color: var(--quiet);
  white-space: nowrap;
}

.actions {
  grid-area: actions;
  display: flex;
  justify-content: end;
  gap: 0.4rem;
}

.actions button {
  min-width: 2.5rem;
  height: 2.5rem;
  border-color: transparent;
  border-radius: 2rem;
  background: var(--well);
  color: inherit;
}

.actions button:hover { background: #041a1e }

.actions button[aria-pressed="true"] { color: var(--amber) }

/* A toast goes over the header, where it covers no pockets. */
.toasts {
  --toasts-inset: 0.6rem 50% auto auto;
  translate: 50%;
}

.toast { background: var(--well) }

.help {
  --border: rgb(190 255 240 / 0.18);
  width: min(34rem, 100vw - 2rem);
  max-width: none;
  background: #0a2f35;
}

.help h2 { outline: none }
.help p { margin: 0.6rem 0; color: #cfe8e5 }
.help .shortcuts { margin-block: 0.75rem 1.25rem }

/* There are two layouts, and a window only ever has one. A phone on its side has no height to spare,
   so it has the sideways layout, and any other window has the stacked one. CSS can't name a
   condition, so the sideways one is written out three times below. Change them together. */

/* In either layout, four tools only fit beside the rest if each has its icon above its name. */
@media (width < 70rem) {
  .tools button { flex-direction: column; gap: 0.1rem; font-size: 0.875rem; line-height: 1.1 }
}

/* New sheet shrinks to its icon in a narrow window, and in any that's sideways. */
@media (width < 60rem) or ((height < 32rem) and (width >= 35rem) and (aspect-ratio > 3 / 2)) {
  .actions button { padding: 0 }
  .actions span { display: none }
}

/* In either layout, the counts, the gauge and the actions close up in a small window. */
@media (width < 40rem) {
  .tally div { min-width: 2.3rem }
  .tally dt { font-size: 0.72rem }
  .tally dt::before { display: none }
  .tally .joined dt { color: var(--amber) }
  .gauge { font-size: 0.68rem }
  .gauge span { flex-basis: 1.9rem }
  .gauge p { overflow: hidden; text-overflow: ellipsis }
  .actions { gap: 0.2rem }
}

/* The stacked layout has the header above the sheet and the footer below. The footer takes more rows
   as the window narrows. */
@media not ((height < 32rem) and (width >= 35rem) and (aspect-ratio > 3 / 2)) {
  /* The rolls and the tools share a row of their own. */
  @media (35rem <= width < 60rem) {
    .bench > footer {
      grid-template: "advice advice" auto "rolls tools" auto "gauge actions" auto / minmax(0, 1fr) auto;
    }

    .rolls { justify-self: start }
    .rolls button { height: 2.75rem }
  }

  /* A phone that's held upright has no room for them side by side. */
  @media (width < 35rem) {
    .bench > footer {
      grid-template: "advice advice" auto "rolls rolls" auto "tools tools" auto "gauge actions" auto / minmax(0, 1fr) auto;
    }

    .rolls { justify-self: center; padding: 0.125rem }
    .rolls button { height: 2rem; padding-inline: 1.1rem }
  }

  /* A small window has smaller text and margins. */
  @media (width < 40rem) {
    .bench > header { gap: 0.5rem; padding: 0.7rem 0.9rem 0 }
    .bench > footer { gap: 0.4rem 0.6rem; padding: 0 0.9rem 0.6rem }
    h1 { font-size: 0.95rem }
    hgroup p { font-size: 0.72rem }
    .tally { gap: 0.7rem }
    .tally dd { font-size: 1.25rem }
    .advice { font-size: 0.75rem }
    .tools button { padding-inline: 0.65rem; font-size: 0.8rem }
    .toasts { --toasts-inset: 0 50% auto auto }
  }
}

/* The sideways layout has the header and the footer in one column, beside the sheet. */
@media (height < 32rem) and (width >= 35rem) and (aspect-ratio > 3 / 2) {
  .bench { grid-template: auto minmax(0, 1fr) / minmax(0, 1fr) 15.5rem; min-height: 0 }
  #sheet { grid-area: 1 / 1 / 3 / 2 }
  .bench > header { flex-direction: column; align-items: start; gap: 0.3rem; padding: 0.6rem 0.6rem 0 }

  .bench > footer {
    grid-template: "gauge" auto "advice" 1fr "rolls" auto "tools" auto "actions" auto / minmax(0, 1fr);
    gap: 0.3rem;
    padding: 0.4rem 0.6rem 0.5rem;
  }

  h1 { font-size: 1rem }
  hgroup p, .advice { font-size: 0.75rem }
  .tally { gap: 1rem }
  .tally dd { font-size: 1.25rem }
  .tools, .rolls { padding: 0.125rem }
  .rolls { justify-self: center }
  .rolls button { font-size: 0.8rem }
  .tools { justify-self: stretch }
  .tools button { flex: auto; height: 2.25rem; padding-inline: 0.2rem; font-size: 0.75rem }
  .tools svg { display: none }
  .actions { justify-content: center }
  .toasts { --toasts-inset: 0 0 auto auto; width: 15.5rem; translate: none }

  /* That column needs 22rem on a touch screen. With less, it closes up, and the buttons keep their size. */
  @media (height < 22rem) {
    .bench > header { gap: 0.15rem; padding-top: 0.3rem }
    .bench > footer { gap: 0.2rem; padding-block: 0.2rem 0.3rem }
    hgroup p, .tally dt, .gauge, .gauge label, .advice { line-height: 1.2 }
  }

  /* Then the title gives way, and last of all the advice. */
  @media (height < 19.5rem) {
    h1 { display: none }
  }

  @media (height < 18rem) {
    .advice { display: none }
  }
}

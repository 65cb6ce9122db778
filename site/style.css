@import "stet/look";

@palette { color: #c2412d; gray: warm }

:root {
  --radius: 10px;
  --font-heading: ui-rounded, "Avenir Next", "Trebuchet MS", system-ui, sans-serif;
  --ink: #2c2a38;
  --paper: #fff8ea;
  --done: #27703f;
}

main {
  position: relative;
  display: grid;
  grid-template: "stage stage" minmax(0, 1fr) "controls report" auto / minmax(0, 1fr) 23rem;
  height: 100dvh;
  color: var(--ink);
  background: var(--paper);
}

main > header {
  position: absolute;
  inset: 1rem auto auto 1rem;
  max-width: calc(100% - 2rem);
  padding: 0.5rem 0.9rem;
  border-radius: var(--radius);
  background: rgb(255 248 234 / 0.92);
  z-index: 1;
  pointer-events: none;
}

h1 { margin: 0; font-size: 1.15rem; font-weight: 800; line-height: 1.1 }
header p { margin: 0.25rem 0 0; color: #a83322; font-size: 1rem; font-weight: 600 }

.report { grid-area: report; border-top: 3px solid var(--ink) }
.controls { grid-area: controls; border-top: 3px solid var(--ink) }

.stage { grid-area: stage; position: relative; overflow: hidden; touch-action: none; user-select: none }
.stage canvas { position: absolute; inset: 0; width: 100%; height: 100% }
.stage.hovering { cursor: grab }
.stage.holding { cursor: grabbing }

.tips {
  position: absolute;
  inset: auto auto 0 0;
  margin: 0;
  padding: 0.15rem 0.75rem;
  border-start-end-radius: var(--radius);
  color: var(--paper);
  background: var(--ink);
  font-size: 0.8rem;
}

@media (hover: none), (max-width: 58rem) {
  .tips { display: none }
}

aside {
  grid-area: stage;
  position: absolute;
  inset: 1rem 1rem auto auto;
  display: grid;
  gap: 0.75rem;
  grid-auto-rows: max-content;
  width: 18.5rem;
  max-height: calc(100% - 2rem);
  overflow-y: auto;
}

/* They stand between the close-up and the tips. */
.dares {
  grid-area: stage;
  position: absolute;
  inset: auto auto 1.9rem 1rem;
  width: 20rem;
  max-height: calc(100% - 22.2rem);
}

/* A narrow or a short window has no room beside the swing, so everything goes under it. */
@media (max-width: 64rem), (max-height: 36rem) {
  main {
    grid-template:
      "stage stage" max(58svh, 17rem)
      "gauges report" auto
      "controls controls" auto
      "dares sign" 1fr
      / minmax(0, 1fr) minmax(0, 1fr);
    height: auto;
    min-height: 100dvh;
  }

  main > header { inset: 0.5rem auto auto 0.5rem; padding: 0.35rem 0.7rem }
  h1 { font-size: 0.95rem }
  header p { font-size: 0.9rem }

  aside { display: contents }
  .gauges { grid-area: gauges }
  .controls { border: 0 }
  .dares, .sign { align-self: start; margin: 0 1rem 1rem }
  .dares { grid-area: dares; position: static; width: auto; max-height: none }
  .sign { grid-area: sign }
}

/* On a phone, the swing, the counts and the report share the first screen. */
@media (max-width: 46rem) {
  main {
    grid-template:
      "stage" max(52svh, 17rem)
      "gauges" auto
      "report" auto
      "controls" auto
      "dares" auto
      "sign" 1fr
      / minmax(0, 1fr);
  }

  .report { border: 0 }
}

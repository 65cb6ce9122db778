.controls {
  display: grid;
  gap: 0.6rem;
  justify-content: center;
  padding: 0.75rem 1rem;
}

.grips, .stunts { display: flex; flex-wrap: wrap; gap: 0.4rem; align-items: center }
.advice { flex: 1; margin: 0 0 0 0.5rem }

button { font-weight: 600 }
.stunts button { flex: auto }

.segmented [aria-pressed="true"], button.running { color: var(--paper); background: var(--ink) }

@media (forced-colors: active) {
  .segmented [aria-pressed="true"], button.running { forced-color-adjust: none; color: Canvas; background: CanvasText }
}

kbd {
  min-width: 0;
  padding: 0;
  border: 0;
  color: inherit;
  background: none;
  box-shadow: none;
  font-size: 0.75em;
  opacity: 0.65;
}

@media (hover: none), (max-width: 58rem) {
  kbd { display: none }
}

/* The report takes some of their row. */
@media (min-width: 64rem) and (max-width: 78rem) {
  .stunts button { padding-inline: 0.3rem; font-size: 0.8rem }
}

@media (max-width: 52rem) {
  .controls { justify-content: stretch }
  .segmented { width: 100% }
  .segmented button { flex: 1 }
  .advice { min-height: 2lh; margin: 0 }
}

@media (max-width: 46rem) {
  .controls { gap: 0.4rem; padding: 0.5rem 0.75rem 0.75rem }
  .stunts { display: grid; grid-template-columns: repeat(4, auto); gap: 0.3rem }
  .stunts button { padding-inline: 0.25rem; font-size: 0.8rem }
}

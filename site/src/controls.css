.controls {
  display: grid;
  gap: 0.6rem;
  justify-content: center;
  padding: 0.75rem 1rem;
}

.grips, .stunts { display: flex; flex-wrap: wrap; gap: 0.4rem; align-items: center }
.advice { flex: 1; margin: 0 0 0 0.5rem }

button { font-weight: 600 }
.stunts button { flex: auto }

.segmented [aria-pressed="true"], button.running { color: var(--paper); background: var(--ink) }

kbd {
  min-width: 0;
  padding: 0;
  border: 0;
  color: inherit;
  background: none;
  box-shadow: none;
  font-size: 0.75em;
  opacity: 0.65;
}

@media (hover: none), (max-width: 58rem) {
  kbd { display: none }
}

@media (max-width: 52rem) {
  .controls { justify-content: stretch }
  .segmented { width: 100% }
  .segmented button { flex: 1 }
  .advice { min-height: 2lh; margin: 0 }
}

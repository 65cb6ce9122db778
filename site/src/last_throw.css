/* Its rows keep their height as they fill in, so that the stage never moves under a hand. */
.report {
  display: grid;
  grid-template: minmax(2.4rem, auto) minmax(2rem, auto) / minmax(0, 1fr);
  gap: 0.2rem;
  align-content: center;
  padding: 0.3rem 0.75rem;
  background: #f6e8cb;
  font-variant-numeric: tabular-nums;
}

p, dl, dd { margin: 0 }
dl { display: grid; grid-template-columns: 4fr 6.5fr 2.2fr 2.4fr 3.6fr; gap: 0 }
dt { color: #5d5868; font-size: 0.7rem; white-space: nowrap }
dd { font-size: 0.875rem; font-weight: 700; white-space: nowrap }

.waiting { align-self: end; color: #5d5868; text-align: center }
.notes { font-size: 0.75rem; font-weight: 600; line-height: 1rem }
.fairness { color: #a83322 }

.news { display: flex; flex-wrap: wrap; gap: 0 0.3rem }
.news span { padding: 0 0.5rem; border-radius: 0.5rem; color: var(--paper); background: var(--done) }

@media (prefers-reduced-motion: no-preference) {
  .news span { animation: pop 350ms ease-out }
}

@keyframes pop { from { scale: 1.3 } }

.gauges {
  display: grid;
  gap: 0.7rem;
  padding: 0.8rem 1rem;
  border-radius: var(--radius);
  background: rgb(44 42 56 / 0.92);
  color: var(--paper);
  font-variant-numeric: tabular-nums;
}

.left { --chain: #ffc233 }
.right { --chain: #f2f7fb }
.hanging { --part: var(--chain) }
.wrapped { --part: #6aa7f0 }
.twisted { --part: #f5806e }

.count { display: flex; justify-content: space-between; align-items: baseline }
h2, p, dl, dd { margin: 0 }
h2 { color: var(--chain); font-size: 0.95rem }

strong { display: inline-block; color: var(--chain); font-size: 1.5rem; line-height: 1.1 }

@media (prefers-reduced-motion: no-preference) {
  strong { animation: pop 350ms ease-out }
}

@keyframes pop { from { scale: 1.7 } }

.length { display: flex; height: 7px; margin: 0.2rem 0 0.3rem; border-radius: 4px; overflow: hidden }
.length span { background: var(--part) }

/* A theme may have only two colors that contrast, so the parts are solid, hollow and striped. */
@media (forced-colors: active) {
  .length { forced-color-adjust: none; outline: 1px solid CanvasText }
  .length .hanging { background: CanvasText }
  .length .wrapped { background: Canvas }
  .length .twisted { background: repeating-linear-gradient(90deg, CanvasText 0 2px, Canvas 0 4px) }
}

dl { display: grid; grid-template-columns: repeat(3, 1fr); gap: 0 }
dt { color: var(--part, #c9c5d6); font-size: 0.75rem }
dd { font-weight: 600; white-space: nowrap }

.spin { grid-template-columns: 1fr auto; padding-top: 0.6rem; border-top: 1px solid #57536b }
.spin div:last-child { text-align: end }

/* Under the swing, the chains stand side by side. */
@media (max-width: 64rem), (max-height: 36rem) {
  .gauges {
    grid-template-columns: 1fr 1fr;
    gap: 0.15rem 1rem;
    padding: 0.25rem 0.75rem;
    border-radius: 0;
    background: var(--ink);
    line-height: 1.2;
  }

  h2 { font-size: 0.85rem }
  strong { font-size: 1.3rem }
  .length { height: 5px; margin: 0.1rem 0 0.15rem }
  dt { font-size: 0.7rem }
  dd { font-size: 0.8rem }

  .spin { grid-column: 1 / -1; padding-top: 0.15rem }
  .spin div { display: flex; gap: 0.4rem; align-items: baseline }
}

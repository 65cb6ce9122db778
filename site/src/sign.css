.sign {
  padding: 0 0 0.35rem;
  border: 3px solid var(--ink);
  border-radius: var(--radius);
  background: var(--paper);
  overflow: hidden;
}

h2 {
  margin: 0;
  padding: 0.4rem;
  color: var(--paper);
  background: #c2412d;
  font-size: 0.9rem;
  font-weight: 800;
  letter-spacing: 0.08em;
  text-align: center;
  text-transform: uppercase;
}

ol { margin: 0.5rem 0 0.2rem; padding: 0 0.5rem 0 2.1rem; font-weight: 600; line-height: 1.55 }
li { margin: 0 }

@media (max-height: 44rem) {
  ol { line-height: 1.25 }
}

/* The line is a background, so that it can be drawn from left to right like a crayon's. */
s {
  color: #756d70;
  background: linear-gradient(#d9503a 0 0) 0 55% / 100% 2px no-repeat;
  text-decoration: none;
}

/* Forced colors take backgrounds away. */
@media (forced-colors: active) {
  s { text-decoration: line-through 2px }
}

@media (prefers-reduced-motion: no-preference) {
  s { animation: cross-out 500ms ease-out }
}

@keyframes cross-out { from { color: #c2412d; background-size: 0 2px } }

footer { display: flex; justify-content: space-between; align-items: center; padding: 0 0.4rem 0 0.9rem }
p { margin: 0 }

.dares {
  border: 3px solid var(--ink);
  border-radius: var(--radius);
  background: var(--paper);
  font-size: 0.75rem;
  line-height: 1.2;
  overflow-y: auto;
}

@media (max-width: 64rem), (max-height: 36rem) {
  .dares { font-size: 0.85rem; line-height: 1.3 }
}

.heading {
  position: sticky;
  top: 0;
  display: flex;
  gap: 0.6rem;
  align-items: center;
  padding: 0.1rem 0.3rem 0.1rem 0.6rem;
  min-height: 1.9rem;
  color: var(--paper);
  background: var(--done);
  font-weight: 600;
}

h2 { color: inherit; font-size: 0.9rem; font-weight: 800; letter-spacing: 0.08em; text-transform: uppercase }
h2, p, li { margin: 0 }

button { margin-inline-start: auto; color: inherit; font-size: inherit }
button:hover { background: rgb(0 0 0 / 0.2) }
button:focus-visible { outline-color: var(--paper); outline-offset: -2px }

ol { display: grid; gap: 0.25rem; margin: 0; padding: 0.35rem 0.5rem; list-style: none }
li { display: grid; grid-template-columns: 1rem 1fr; gap: 0.4rem; color: #5d5868 }
b { color: var(--ink); font-size: 1.07em }
.done, .done b { color: var(--done) }

.best { padding: 0 0.35rem; border-radius: 0.5rem; color: var(--ink); background: #ffc233; font-weight: 700; white-space: nowrap }
.term { padding: 0 0.5rem 0.35rem; color: #5d5868; font-style: italic }
.unsaved { padding: 0.35rem 0.5rem 0; color: #a83322; font-weight: 600 }

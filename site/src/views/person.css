.question, .skipped {
  padding: 1.25rem 0 0 2.75rem;
  border-top: 1px solid var(--border);
}

.question { position: relative; display: grid; grid-template-columns: minmax(0, 1fr); gap: 0.75rem }

.numeral {
  position: absolute;
  top: 1.2rem;
  left: 0;
  display: grid;
  place-items: center;
  width: 1.8rem;
  height: 1.8rem;
  color: var(--paper);
  background: var(--tone);
  border-radius: 50%;
  font-weight: 700;
}

.answers { display: grid; gap: 0.5rem; margin: 0; padding: 0; list-style: none }
.answers:empty { margin-top: -0.75rem }

.write-in { display: grid; grid-template-columns: minmax(0, 1fr) auto; gap: 0.35rem 0.5rem; max-width: none }
.write-in input, .write-in button { height: 2.6rem }
.write-in input { color: var(--ink); font: 500 1.15rem var(--font-heading) }
.preview { grid-column: 1 / -1; color: var(--muted-foreground) }

.reuse { display: flex; flex-wrap: wrap; align-items: center; gap: 0.4rem }
.reuse small { color: var(--muted-foreground) }

.reuse button {
  max-width: 100%;
  color: var(--ink);
  background: none;
  border: 1px solid var(--border);
  border-radius: 1rem;
  white-space: normal;
}

.reuse button:hover { border-color: var(--ink) }

@media (max-width: 34rem) {
  .question, .skipped { padding-left: 0 }
  .question hgroup { padding-left: 2.5rem }
}

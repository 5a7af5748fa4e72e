ul { margin-block: 0; padding: 0; list-style: none }

.legend { display: flex; flex-wrap: wrap; gap: 0.25rem 1.25rem; font-size: 0.9rem }
.legend li { display: flex; align-items: center; gap: 0.4rem; margin: 0 }
.legend li::before { content: ""; width: 1.4rem; border-top: 4px solid var(--tone) }

.portrait { display: grid; grid-template-columns: minmax(0, 4fr) minmax(0, 4fr) minmax(0, 5fr) }

/* The rows are all as high as each other, which is what the threads' ends count on. */
.portrait ul { display: grid; grid-auto-rows: 1fr; align-items: center }

.portrait li {
  display: flex;
  align-items: center;
  gap: 0.7rem;
  margin-block: 0.3rem;
  padding: 0.55rem 0.8rem;
  background: color-mix(in srgb, var(--desk) 55%, var(--paper));
  border: 1px solid var(--border);
  border-radius: 10px;
}

.portrait li:hover { border-color: var(--primary) }

.lines { display: grid; gap: 0.15rem; line-height: 1.3 }
.lines small { color: var(--muted-foreground) }
.names { --words-size: 1rem; display: flex; flex-wrap: wrap; gap: 0 0.9rem }

.loom { position: relative }
svg { position: absolute; width: 100%; height: 100% }

path {
  fill: none;
  stroke: var(--tone);
  stroke-width: 3.5;
  opacity: 0.85;
  vector-effect: non-scaling-stroke;
  transition: opacity 150ms;
}

.unsettled { stroke-dasharray: 7 5 }
.faded { opacity: 0.1 }

@media (max-width: 34rem) {
  .portrait { grid-template-columns: minmax(0, 4fr) minmax(0, 3fr) minmax(0, 5fr) }
  .portrait li { padding: 0.45rem 0.5rem }
  .legend { margin-inline-start: 0 }
  .names { --words-size: 0.8rem; column-gap: 0.5rem }
  path { stroke-width: 2 }
}

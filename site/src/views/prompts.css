.prompt {
  --gap: 0.5rem;

  display: grid;
  grid-column: 1 / -1;
  grid-template-columns: minmax(0, 1fr);
  gap: 0.6rem;
  padding: 0.9rem 1rem;
  background: var(--query-paper);
  border: 1px solid var(--query-edge);
  border-radius: var(--radius);
}

.prompt small { color: var(--muted-foreground) }
.prompt button { max-width: 100%; white-space: normal }
.asked { font-weight: 600 }

.meanings { display: grid; grid-template-columns: repeat(auto-fill, minmax(11rem, 1fr)); gap: 0.5rem }

.meaning {
  display: grid;
  align-content: start;
  justify-content: start;
  gap: 0.1rem;
  padding: 0.55rem 0.75rem;
  background: var(--paper);
  border: 1px solid var(--input);
  border-radius: var(--radius);
  line-height: 1.3;
  text-align: start;
}

.meaning:hover { border-color: var(--primary); box-shadow: 0 0 0 1px var(--primary) }

.residents { margin: 0; padding: 0; list-style: none }
.residents:not(:has(li)) { display: none }

.residents li {
  display: flex;
  align-items: center;
  gap: 0.75rem;
  padding-block: 0.65rem;
  border-bottom: 1px solid var(--border);
}

.who { display: grid; flex: 1 }
.who small { color: var(--muted-foreground) }

.newcomer {
  display: grid;
  grid-template-columns: minmax(0, 1fr) 5.5rem auto;
  align-items: end;
  gap: 0.75rem;
  max-width: none;
}

.newcomer button { align-self: end; justify-self: stretch }

@media (max-width: 34rem) {
  .newcomer { grid-template-columns: minmax(0, 1fr) 5rem }
  .newcomer button { grid-column: 1 / -1 }
  footer :global(button) { flex: 1 0 100% }
}

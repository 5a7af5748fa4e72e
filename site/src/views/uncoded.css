.uncoded { gap: 0.5rem; padding-block: 1.1rem; background: var(--query-paper); border-color: var(--query-edge) }

.uncoded { gap: 0.5rem; padding-block: 1.1rem; background: var(--query-paper); border-color: var(--query-edge) }

/* A trial may have hundreds, which would push the classification out of reach. */
.names { max-height: min(24rem, 60vh); margin-inline: -0.5rem; padding-inline: 0.5rem; overflow-y: auto }
.name { padding-block: 0.3rem }

@media (max-width: 34rem) {
  .name { padding-block: 0.6rem; border-top: 1px solid var(--query-edge) }
  .name .end { flex-basis: 100%; margin: 0 }
}

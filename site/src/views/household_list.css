hgroup { flex: 1 1 18rem }
.which { display: flex; flex-wrap: wrap; align-items: center; gap: 0 0.5rem }
.which small { flex-basis: 100%; font-weight: 400; white-space: normal }
.actions { display: flex; align-items: center; justify-content: end; gap: 0.25rem }
label { margin: 0; white-space: nowrap }
.households :global(table) { --background: var(--paper) }
.households :global(tr > :first-child) { text-align: start }
.households :global(th:first-child *) { flex-direction: row; justify-content: start }

/* A sort button reaches into the padding of its cell, so the limit on a sheet's buttons would cut its label. */
.households :global(th button) { max-width: none }

@media (max-width: 34rem) {
  label { gap: 0.35rem; font-size: 0.8rem }
}

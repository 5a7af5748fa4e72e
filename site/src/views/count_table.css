hgroup { flex: 1 1 18rem }

.responses { display: grid; grid-template-columns: repeat(3, minmax(0, 1fr)); gap: 1rem; margin: 0 }
.responses div { padding-top: 0.5rem; border-top: 4px solid var(--tone) }
.responses dd { margin: 0 }
.responses strong { font: 600 1.85rem var(--font-heading) }

.heading { display: block; white-space: normal }
.heading.group, .heading.not_coded { font-weight: 600 }
.heading.not_further_specified { color: var(--muted-foreground) }

.counts :global(:is(th, td)) { background: none }

.how-many { display: grid; grid-template-columns: minmax(0, 1fr); gap: 0.5rem; margin-block: 0.5rem }
.how-many h3 { flex: 1 1 auto }

/* The table is long, so its header stays at the top of the window. */
.counts :global(.figures) { overflow: visible }
.counts :global(.figures thead) { position: sticky; top: 0; z-index: 1; background: var(--paper) }

/* A language's five figures go under its name, so that none is out of sight. */
@media (max-width: 52rem) {
  .counts :global(:is(table, thead, tbody)) { display: block; min-width: 0 }
  .counts :global(tr) { display: grid; grid-template-columns: 1fr 1fr 1fr 1.1fr 1.45fr; column-gap: 0.35rem; border-bottom: 1px solid var(--border) }
  .counts :global(:is(th, td)) { height: auto; min-width: 0; padding: 0 0 0.4rem; border: 0; box-shadow: none; white-space: normal }
  .counts :global(th) { align-content: end; font-size: 0.72rem; line-height: 1.2; contain: inline-size }
  .counts :global(td) { contain: inline-size }
  .counts :global(.figures tr > :first-child) { grid-column: 1 / -1; padding-block: 0.45rem 0.15rem }
  .counts .how-many :global(tr) { grid-template-columns: 1.5fr 1fr 1fr 1fr 1.1fr; padding-top: 0.4rem }
}

@media (max-width: 34rem) {
  .responses { grid-template-columns: minmax(0, 1fr); gap: 0.75rem }
  .responses div { display: flex; flex-wrap: wrap; align-items: baseline; gap: 0 0.75rem; padding: 0 0 0 0.75rem; border-top: 0; border-inline-start: 4px solid var(--tone) }
  .responses dt { flex-basis: 100% }
  .responses strong { font-size: 1.3rem }
}

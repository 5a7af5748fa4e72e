.open-household { display: flex; flex-wrap: wrap; align-items: center; gap: 0.25rem 0.5rem }
.open-household strong { font: 600 1.15rem var(--font-heading) }
.open-household :global(svg) { color: var(--primary-text) }

/* This has to be seen from wherever the change was made. */
.unsaved { position: sticky; top: 0.5rem; z-index: 5 }

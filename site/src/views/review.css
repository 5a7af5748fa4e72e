.open-checks, .check { display: grid; grid-template-columns: minmax(0, 1fr) }
.open-checks { gap: 0.75rem; padding-top: 1.25rem; border-top: 1px solid var(--border) }
.check { gap: 0.4rem }

.thanks {
  display: grid;
  justify-items: center;
  gap: 0.5rem;
  padding: 2.5rem 1rem;
  background: color-mix(in srgb, var(--primary) 8%, var(--paper));
  border-radius: var(--radius);
  text-align: center;
}

.thanks :global(svg) { width: 2.5rem; height: 2.5rem; color: var(--primary-text) }
.thanks p { color: var(--ink); font: 1.15rem var(--font-heading) }

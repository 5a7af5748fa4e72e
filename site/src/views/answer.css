.answer {
  display: grid;
  grid-template-columns: minmax(0, 2fr) minmax(0, 3fr) auto;
  align-items: center;
  gap: 0.4rem 1rem;
  padding: 0.6rem 0.75rem;
  background: color-mix(in srgb, var(--tone) 7%, var(--paper));
  border-radius: var(--radius);
}

.readings { display: grid; gap: 0.35rem }
.reading { display: flex; flex-wrap: wrap; align-items: baseline; gap: 0.1rem 0.6rem }
.reading small { color: var(--muted-foreground) }

@media (max-width: 34rem) {
  .answer { grid-template-columns: minmax(0, 1fr) auto }
  .readings { grid-area: 2 / 1 / auto / -1 }
}

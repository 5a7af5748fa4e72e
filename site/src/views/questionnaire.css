.questionnaire {
  display: grid;
  grid-template-columns: 15.5rem minmax(0, 1fr);
  align-items: start;
  gap: 1rem 2rem;
}

.steps { display: grid; gap: 0.25rem }

.step {
  display: flex;
  align-items: center;
  justify-content: start;
  gap: 0.75rem;
  padding: 0.55rem 0.75rem;
  border: 1px solid transparent;
  border-radius: 10px;
  text-align: start;
  white-space: normal;
}

.step:hover:enabled { background: color-mix(in srgb, var(--paper) 60%, transparent) }
.step[aria-current] { background: var(--paper); border-color: var(--primary) }
.step:disabled { opacity: 0.65 }

.step-words { display: grid; line-height: 1.3 }
.step-words small { color: var(--muted-foreground) }
.open .step-words small { color: var(--query) }

.mark {
  display: grid;
  flex: none;
  place-items: center;
  width: 2.25rem;
  height: 2.25rem;
  color: var(--primary-foreground);
  background: var(--primary);
  border-radius: 50%;
}

@media (max-width: 52rem) {
  .questionnaire { grid-template-columns: minmax(0, 1fr) }
  .steps { display: flex; flex-wrap: wrap }
  .step { width: auto; max-width: 100%; padding: 0.35rem 0.6rem; border-color: var(--border); font-size: 0.9rem }
  .step > :global(:first-child) { display: none }
}

.welcome {
  display: grid;
  grid-template-columns: repeat(auto-fit, minmax(min(20rem, 100%), 1fr));
  align-items: center;
  gap: 1.25rem 2.5rem;
  margin-bottom: 1.5rem;
  padding: clamp(1rem, 3vw, 2rem);
  background: radial-gradient(circle at 100% 0, #2a8c7d, transparent 60%) #0f4a43;
  border-radius: 14px;
}

.pitch { display: grid; gap: 0.9rem; color: #d7ebe6 }
.pitch h2 { color: #fffaf0; font-size: clamp(1.7rem, 4vw, 2.6rem); line-height: 1.1 }

.try-out { display: grid; gap: 0.7rem; padding: 1rem 1.1rem; background: var(--paper); border-radius: 10px }
.try-out input { height: 2.6rem; color: var(--ink); font: 500 1.25rem var(--font-heading) }
.samples { display: flex; flex-wrap: wrap; gap: 0.3rem }
.samples button { padding-inline: 0.5rem; font-size: 0.85rem }

.verdicts { display: grid; gap: 0.5rem; min-height: 2.9rem }
.verdict { display: grid; gap: 0.15rem }
.verdict small { color: var(--muted-foreground) }

h3 { font-size: 1.5rem }
.stack { --gap: 0.35rem }
.ambiguous { padding-top: 1rem; border-top: 1px solid var(--border) }

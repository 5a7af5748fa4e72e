.editor { display: grid; grid-template-columns: minmax(0, 5fr) minmax(0, 7fr); gap: 1.25rem }
hgroup { flex: 1 1 20rem }

@media (max-width: 52rem) {
  .editor { grid-template-columns: minmax(0, 1fr) }
}

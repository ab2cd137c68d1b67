html, body { background: var(--sidebar) }

main {
  display: grid;
  grid-template-columns: minmax(0, 1fr);
  gap: 1rem;
  max-width: 96rem;
  margin: auto;
  padding: 1rem 1.5rem 2rem;
}

.card {
  display: flex;
  flex-direction: column;
  gap: 0.75rem;
  min-width: 0;
  padding: 1rem 1.25rem;

  & > header {
    display: flex;
    flex-wrap: wrap;
    align-items: start;
    justify-content: space-between;
    gap: 0.5rem 1rem;
  }

  & h2 { font-size: 1.0625rem }
  & hgroup p { margin: 0; font-size: 0.8125rem }
}

.charts {
  display: grid;
  grid-template-columns: minmax(0, 5fr) minmax(0, 7fr);
  gap: 1rem;
}

@media (max-width: 62rem) {
  .charts { grid-template-columns: minmax(0, 1fr) }
}

@media (max-width: 40rem) {
  main { padding-inline: 0.625rem }
  .card { padding-inline: 0.75rem }
}

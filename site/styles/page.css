html, body { background: var(--sidebar) }

main {
  display: grid;
  grid-template-columns: minmax(0, 1fr);
  gap: 1rem;
  max-width: 96rem;
  margin: auto;
  padding: 1rem 1.5rem 2rem;
}

.top-bar {
  display: flex;
  flex-wrap: wrap;
  align-items: center;
  gap: 0.25rem 0.625rem;
  padding: 0.5rem max(1.5rem, 50% - 46.5rem);
  border-bottom: 1px solid var(--border);
  background: var(--card);

  & h1 { margin: 0; font-size: 1.0625rem }
  & .row { --gap: 0.25rem }
}

.logo { width: 1.6rem; fill: none; stroke-width: 3.5; stroke-linecap: round }
.logo path { stroke: var(--tone) }
.samples button { padding-block: 0.4rem }
.samples small { display: block; max-width: 17rem; white-space: normal }

.method {
  font-size: 0.875rem;

  & header { display: flex; align-items: center; justify-content: space-between }
  & h3 { font-size: 0.9375rem }
}

main > footer { font-size: 0.8125rem; text-align: center }

.summary {
  display: flex;
  flex-wrap: wrap;
  align-items: center;
  justify-content: space-between;
  gap: 0.75rem 2rem;
  padding-inline: 0.25rem;

  & h2 { font-size: 1.5rem; overflow-wrap: anywhere }
  & .alert { flex: 1 0 100%; margin: 0 }
  & h2 .badge { margin-left: 0.6rem; vertical-align: middle; letter-spacing: 0 }
}

.figures {
  display: flex;
  flex-wrap: wrap;
  gap: 0.75rem 2.25rem;
  margin: 0;
  font-size: 0.75rem;
  font-variant-numeric: tabular-nums;

  & dt { color: var(--muted-foreground); font-weight: 500 }
  & dd { margin: 0 }
  & .unmeasured dd { color: var(--warning) }
  & .figure { color: var(--tone, inherit); font-size: 1.25rem; font-weight: 650; line-height: 1.3 }
}

.card {
  display: flex;
  flex-direction: column;
  gap: 0.75rem;
  min-width: 0;
  padding: 1rem 1.25rem;

  & > header {
    display: flex;
    flex-wrap: wrap;
    align-items: start;
    justify-content: space-between;
    gap: 0.5rem 1rem;
  }

  & h2 { font-size: 1.0625rem }
  & hgroup p { margin: 0; font-size: 0.8125rem }
}

.charts {
  display: grid;
  grid-template-columns: minmax(0, 5fr) minmax(0, 7fr);
  gap: 1rem;
}

@media (max-width: 62rem) {
  .charts { grid-template-columns: minmax(0, 1fr) }
}

@media (max-width: 40rem) {
  main, .top-bar { padding-inline: 0.625rem }
  .top-bar .row { flex: 1 0 100%; justify-content: space-between; gap: 0 }
  .top-bar button { font-size: 0.8125rem }
  .top-bar .ghost { padding-inline: 0.4rem }
  .top-bar button svg { display: none }
  .figures { column-gap: 1.25rem }
  .card { padding-inline: 0.75rem }
}

.stretch-card .figures { column-gap: 1.75rem }

.close-up {
  --gutter: 2.5rem;
  position: relative;
  display: grid;
  gap: 0.625rem;
  margin-bottom: 1.4rem;

  & .doses { height: 10rem }
  & .errors { height: 5.5rem }
  & path.delivered { stroke: var(--water); stroke-width: 2 }
  & path.commanded { stroke: var(--muted-foreground); stroke-width: 1.25; stroke-dasharray: 5 4 }
  & path.error { stroke: var(--foreground); stroke-width: 1 }
  & .area { fill: color-mix(in oklab, var(--tone) 40%, transparent) }
}

.bands { position: absolute; inset: 0 0 0 var(--gutter); font-size: 0.75rem }
.band { position: absolute; inset-block: 0; min-width: 2px }

.band.window {
  border-inline: 1.5px solid var(--tone);
  background: color-mix(in oklab, var(--tone) 7%, transparent);
}

.legend {
  position: absolute;
  top: 0;
  left: 0.25rem;
  display: flex;
  gap: 0.75rem;
  margin: 0;
  padding: 0 0.25rem;
  border-radius: 0.25rem;
  background: color-mix(in oklab, var(--card) 80%, transparent);
  color: var(--muted-foreground);
  white-space: nowrap;
  pointer-events: none;

  & b { color: var(--foreground); font-weight: 600 }
}

.key::before {
  content: "";
  display: inline-block;
  width: 0.9rem;
  margin-right: 0.3rem;
  border-top: 2px solid var(--tone, var(--water));
  vertical-align: middle;
}

.key.commanded::before { border-top: 2px dashed var(--muted-foreground) }

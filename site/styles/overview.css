.overview {
  --gutter: 3.25rem;
  position: relative;
  display: grid;
  gap: 1.6rem;
  margin: 1rem 0.75rem 1.1rem 0;

  & .weights { height: 4.5rem }
  & .rates { height: 2.5rem }
  & .weight { stroke: var(--water); stroke-width: 1.5 }
  & .rate { fill: color-mix(in oklab, var(--muted-foreground) 22%, transparent) }
  & .surface { cursor: ew-resize }
  & .band.stall { inset-block: -0.9rem auto; height: 0.9rem; min-width: 3px }
  & .band.stall span { display: none }
  & .key::before { width: 4px; border-top-width: 0.7rem; border-radius: 2px }

  @media (max-width: 40rem) { & .band.break span { display: none } }
}

.band.frame {
  z-index: 1;
  min-width: 5px;
  border: 1.5px solid var(--foreground);
  border-radius: 0.25rem;
  background: color-mix(in oklab, var(--foreground) 6%, transparent);
}

.stretch-card .figures { column-gap: 1.75rem }

.close-up {
  --gutter: 2.5rem;
  position: relative;
  display: grid;
  gap: 1.6rem;
  margin-block: 1.1rem 1.1rem;

  & .doses { height: 8.5rem }
  & .errors { height: 4.5rem }
  & path.delivered { stroke: var(--water); stroke-width: 2 }
  & path.commanded { stroke: var(--muted-foreground); stroke-width: 1.25; stroke-dasharray: 5 4 }
  & path.error { stroke: var(--foreground); stroke-width: 1 }
  & .area { fill: color-mix(in oklab, var(--tone) 40%, transparent) }
}

.bands { position: absolute; inset: 0 0 0 var(--gutter); font-size: 0.75rem }
.band { position: absolute; inset-block: 0; min-width: 2px }
.baseline { position: absolute; inset-inline: 0 }

.band.window {
  border-inline: 1.5px solid var(--tone);
  background: color-mix(in oklab, var(--tone) 7%, transparent);
}

.legend {
  position: absolute;
  bottom: calc(100% + 0.1rem);
  left: 0;
  display: flex;
  gap: 0.75rem;
  margin: 0;
  padding-left: 0.1rem;
  color: var(--muted-foreground);
  white-space: nowrap;
  pointer-events: none;

  & b { color: var(--foreground); font-weight: 600 }
}

.key::before {
  content: "";
  display: inline-block;
  width: 0.9rem;
  margin-right: 0.3rem;
  border-top: 2px solid var(--tone, var(--water));
  vertical-align: middle;
}

.key.commanded::before { border-top: 2px dashed var(--muted-foreground) }

.seen { --tone: var(--water) }
.missed { --tone: var(--shortfall) }
.burst { --tone: var(--excess) }
.too_small { --tone: var(--input) }

.pulses {
  height: 6rem;

  & .stalks { stroke: var(--tone); stroke-width: 1.5 }
  & .stalks.too_small { stroke-dasharray: 2 2 }
  & .heads { stroke: var(--tone); stroke-width: 6.5; stroke-linecap: round }
  & .hollows { stroke: var(--card); stroke-width: 3.5; stroke-linecap: round }
  & .size { position: absolute; translate: 0.35rem -0.9rem; color: var(--tone); font-weight: 600 }
  & .key::before { box-sizing: border-box; width: 7px; height: 7px; border: 1.5px solid var(--tone); border-radius: 50% }
  & .key:not(.missed)::before { background: var(--tone) }
}

/* A stall is a bar over its pulses, whose label only shows if there's room for it. */
.band.stall {
  container-type: inline-size;
  inset-block: -0.45rem auto;
  height: 0.2rem;
  border-radius: 0.125rem;
  background: var(--tone);

  & span {
    position: absolute;
    bottom: 100%;
    left: 50%;
    translate: -50% 0;
    color: var(--tone);
    font-weight: 600;
    white-space: nowrap;

    @container (max-width: 2.25rem) { display: none }
  }

  & small {
    color: inherit;
    font: inherit;

    @container (max-width: 8rem) { display: none }
  }
}

.band.break {
  z-index: 1;
  background: repeating-linear-gradient(135deg, var(--muted-foreground) 0 1.5px, transparent 1.5px 5px);

  & span { position: absolute; left: calc(100% + 0.25rem); color: var(--muted-foreground) }

  /* A knock always has a fall close by, which has a label too. */
  &.knock span { top: 1.2em; left: calc(100% + 0.5rem) }
}

/* A span's outline keeps it in sight when it's under a pixel wide. */
:is(.bolus, .bolus-label).seen { --tone: var(--bolus) }
:is(.bolus, .bolus-label).too_small { --tone: var(--muted-foreground) }
path.bolus { fill: var(--tone); fill-opacity: 0.12; stroke: var(--tone); stroke-opacity: 0.45 }
path.bolus.too_small { stroke-dasharray: 2 2 }
path.bolus.missed { stroke-opacity: 1; stroke-dasharray: 6 2 }

.legend .key.bolus::before {
  box-sizing: border-box;
  width: 0.5rem;
  height: 0.75rem;
  border: 1px solid var(--tone);
  border-radius: 0;
  background: color-mix(in oklab, var(--tone) 15%, transparent);
}

.legend .key.bolus.missed::before { border-style: dashed }

.bolus-label {
  position: absolute;
  top: 0.15rem;
  padding-inline: 0.25rem;
  border-radius: 0.25rem;
  background: color-mix(in oklab, var(--card) 85%, transparent);
  color: var(--tone);
  font-weight: 600;
  white-space: nowrap;
}

.stretch-card > footer { display: flex; align-items: start; gap: 1rem }
.zoom-buttons { display: flex; gap: 0.25rem }

.surface {
  position: absolute;
  inset: 0 0 0 var(--gutter, 0);
  z-index: 2;
  cursor: grab;
  touch-action: pan-y;
  user-select: none;

  &:active { cursor: grabbing }
}

.probe {
  position: absolute;
  inset-block: 0;
  border-left: 1px solid var(--tone);
  pointer-events: none;

  & p {
    position: absolute;
    top: 0;
    left: 0.4rem;
    display: grid;
    width: max-content;
    max-width: min(14rem, 40vw);
    margin: 0;
    padding: 0.3rem 0.55rem;
    border: 1px solid var(--border);
    border-radius: 0.4rem;
    background: var(--popover);
    box-shadow: 0 2px 8px rgb(0 0 0 / 10%);
    font-size: 0.75rem;
  }

  &.leftward p { left: auto; right: 0.4rem }
}

.findings {
  flex: 1;
  min-height: 5rem;
  font-size: 0.8125rem;
  line-height: 1.25rem;

  & * { margin: 0; padding: 0; list-style: none }
  & .caveat { color: var(--warning) }
}

/* Beside the funnel, a change in this card's height would move the points under the pointer. */
@media (min-width: 62.01rem) {
  .findings { height: 5rem; overflow-y: auto }
}

@media (min-width: 62.01rem) and (max-width: 76rem) {
  .stretch-card > header { flex-direction: column }
}

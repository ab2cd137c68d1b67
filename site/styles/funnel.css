.funnel {
  flex: 1;
  min-height: 21rem;
  margin-block: 1.1rem;
  margin-right: 0.5rem;

  & .body { fill: color-mix(in oklab, var(--water) 13%, transparent) }
  & .tolerance { stroke: var(--success-mark); stroke-width: 1.25; stroke-dasharray: 4 3 }
  & .legend { left: auto; right: 0 }
  & .edge { stroke: var(--tone); stroke-width: 2 }

  & .point {
    position: absolute;
    min-width: 0;
    min-height: 0;
    padding: 0;
    border-radius: 0;
    cursor: pointer;

    &:hover { background: var(--rule) }
  }

  & .dot {
    position: absolute;
    width: 6px;
    height: 6px;
    border-radius: 50%;
    background: var(--tone);
    translate: -50% -50%;
    pointer-events: none;

    & span {
      display: none;
      position: absolute;
      left: 0;
      padding: 0.15rem 0.5rem;
      border: 1px solid var(--tone);
      border-radius: 0.4rem;
      background: var(--popover);
      white-space: nowrap;
    }

    & b { color: var(--tone) }
    &.leftward span { left: auto; right: 0 }
    &.upward span { bottom: calc(100% + 0.5rem) }
    &:not(.upward) span { top: calc(100% + 0.5rem) }
  }

  & .point:is(:hover, [aria-pressed=true]) + .dot {
    z-index: 1;
    width: 12px;
    height: 12px;
    box-shadow: 0 0 0 2px var(--card), 0 0 0 4px color-mix(in oklab, var(--tone) 45%, transparent);

    & span { display: block }
  }

  & .point:hover + .dot { z-index: 2 }
}

.funnel-card > footer {
  display: flex;
  flex-wrap: wrap;
  justify-content: space-between;
  gap: 0.5rem 1rem;
  font-size: 0.8125rem;

  & > * { display: flex; flex-direction: row; align-items: center; gap: 0.35rem; margin: 0 }
  & input:not([role=switch]) { width: 3.4rem; min-height: 0; height: 1.75rem; padding: 0 0.4rem; font-size: inherit }
  & .key { white-space: nowrap }
  & .key::before { border-top: 2px dashed var(--success-mark) }
}

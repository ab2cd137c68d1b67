.plot {
  position: relative;
  margin-left: var(--gutter, 3.25rem);
  font-size: 0.75rem;
  font-variant-numeric: tabular-nums;
  user-select: none;
}

.rule-up, .rule-across {
  position: absolute;
  color: var(--muted-foreground);
  white-space: nowrap;
  pointer-events: none;

  & span { position: absolute }
}

.rule-up {
  inset-inline: 0;
  border-top: 1px solid var(--rule);

  &.zero { border-color: color-mix(in oklab, var(--foreground) 35%, transparent) }
  & span { right: calc(100% + 0.4rem); translate: 0 -50% }
}

.rule-across {
  inset-block: 0;
  border-left: 1px solid var(--rule);

  & span { top: calc(100% + 0.2rem); translate: -50% 0 }
}

.lines {
  position: absolute;
  inset: 0;
  width: 100%;
  height: 100%;
  fill: none;
  stroke-linejoin: round;
  pointer-events: none;

  & * { vector-effect: non-scaling-stroke }
}

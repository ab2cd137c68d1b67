.lists {
  font-variant-numeric: tabular-nums;

  & [role=tabpanel] { display: grid; grid-template-columns: minmax(0, 1fr); gap: 0.75rem; margin: 0; padding: 0 }
  & td .link { color: var(--primary-text); font-weight: 500 }
  & td { white-space: nowrap }

  /* A row's own buttons lie above the link that covers it. */
  & td button:not(.row-link) { position: relative; z-index: 1 }
}

.window-table { max-height: 28rem }

.verdict::before {
  content: "";
  display: inline-block;
  box-sizing: border-box;
  width: 8px;
  height: 8px;
  margin-right: 0.45rem;
  border: 4px solid var(--tone);
  border-radius: 50%;
}

.verdict.missed { color: var(--tone); font-weight: 600 }
.verdict.missed::before { border-width: 1.5px }

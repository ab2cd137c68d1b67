dialog { width: min(36rem, 100% - 1.5rem); max-width: none; scroll-padding-bottom: 6rem }

/* The settings can make a form taller than the window, and its buttons stay in sight. */
dialog form > footer {
  position: sticky;
  bottom: 0;
  background: var(--popover);
  box-shadow: 0 2rem 0 0 var(--popover), 0 1rem 0 0 var(--popover);
}

.fields {
  display: grid;
  grid-template-columns: repeat(auto-fit, minmax(13rem, 1fr));
  align-items: start;
  gap: 0.875rem 1rem;

  & .both { grid-column: 1 / -1 }
}

/* The whole page takes dropped files, and only shows it while one is held over it. */
.page.drop-zone { display: block; min-height: 100dvh; padding: 0; border: 0; border-radius: 0 }
.page.dropping { outline: 3px dashed var(--water); outline-offset: -6px }

.chooser {
  display: grid;
  justify-items: center;
  gap: 0.4rem;
  padding: 1rem;
  border: 1.5px dashed var(--input);
  border-radius: var(--radius);
  font-size: 0.875rem;
  text-align: center;
}

.dropping .chooser { border-color: var(--water); background: var(--selected) }
.source { display: flex; align-items: center; gap: 0.5rem; overflow-wrap: anywhere }
.source > svg { flex: none; color: var(--water) }
.source + .source { margin-top: -0.75rem }
.skipped { display: block; margin: 0; overflow-wrap: anywhere }
.skipped span { display: inline-block }
.unused ul { margin: 0; padding-inline-start: 1.1rem; overflow-wrap: anywhere }
.format { display: grid; gap: 0.6rem; font-size: 0.875rem }
.format > * { margin: 0 }

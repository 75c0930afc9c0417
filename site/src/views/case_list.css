/* Only the rows scroll, so the way out and the pages stay in view. The table needs 10px on each side. */
.case-list { display: flex; flex-direction: column; gap: 8px; width: min(480px, 100% - 8px); max-width: none; padding: 10px; }
header { display: flex; gap: 8px; align-items: center; justify-content: space-between; margin: 0; }
header button { min-height: 44px; }
h2 { margin: 0; outline: none; font: 600 1.5rem var(--font-heading); }
.nothing-yet { padding-block: 8px; }

form { display: grid; grid-template-columns: auto minmax(0, 1fr) auto; gap: 4px 8px; align-items: center; margin: 0; }
form :is(input, button) { width: 100%; min-width: 56px; height: 44px; }
form p { grid-column: 1 / -1; margin: 0; color: var(--warm); font-size: 0.82rem; }

.case-list :global(table) { width: 100%; table-layout: fixed; }
.case-list :global(:is(th, td)) { min-width: 0; padding: 2px 0; }
.case-list :global(:is(th, td):last-child) { width: 9.25rem; }

.row-link { display: grid; align-content: center; justify-content: start; gap: 2px; height: auto; min-height: 44px; text-align: start; white-space: normal; }
.row-link span, small { color: var(--ink-soft); font-size: 0.75rem; }

.standing { display: grid; grid-template-columns: auto 1fr; gap: 2px 8px; align-items: center; font-size: 0.82rem; }
.standing small { grid-column: span 2; }
.is-unfinished { color: var(--cold); }
.stars { display: flex; color: var(--ink-soft); }
.stars :global(.is-earned) { color: var(--warm); fill: currentColor; }

/* The pages' buttons share one line, even on a narrow phone. */
.case-list :global(nav) { flex-wrap: nowrap; gap: 0; justify-content: center; }
.case-list :global(nav > *) { flex: 0 1 44px; min-width: 0; height: 44px; padding: 0; line-height: 44px; text-align: center; }

/* A short window would leave no room for the rows, so there the whole list scrolls. */
@media (height < 480px) {
  .case-list > :global(*) { flex: none; }
}

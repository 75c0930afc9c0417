/* The three columns share what's left beside the names, so that the chart fits a narrow phone. */
.squares :global(table) { width: 100%; table-layout: fixed; }
.squares :global(:is(th, td)) { height: 1px; padding: 2px; border: 0; background: none; font-size: 0.76rem; text-align: center; }
.squares :global(:is(th, td):first-child) { width: 3.1rem; padding: 0; text-align: start; }
.squares :global(tr) { --row-background: transparent; background: none; }
.squares :global(th) { padding-block: 6px; }
.squares :global(button) {
  display: grid;
  place-content: center;
  gap: 2px;
  width: 100%;
  height: 100%;
  min-height: 48px;
  padding: 4px 2px;
  border: 1px solid var(--line-strong);
  border-radius: 8px;
  background: var(--panel);
  font-size: 0.76rem;
  line-height: 1.15;
  text-align: center;
  white-space: normal;
  cursor: pointer;
}

.squares :global(button:hover) { background: var(--secondary); }

.who { display: grid; line-height: 1.15; }
.who b { font-size: 0.85rem; }
.who small { color: var(--ink-soft); font-size: 0.68rem; }

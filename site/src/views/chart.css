.workable { margin: 0; color: var(--ink-soft); font-size: 0.82rem; }
.square.is-empty { border-style: dashed; background: none; color: var(--ink-soft); }

/* Only the list scrolls, so the question and the way out stay in view. */
.chooser { display: flex; flex-direction: column; gap: 8px; width: min(440px, 100% - 8px); max-width: none; padding: 14px 4px 10px; }
h3, .chooser p, footer { margin: 0; padding: 0 8px; }
h3 { font: 600 1.15rem / 1.2 var(--font-heading); }
.chooser p { color: var(--ink-soft); font-size: 0.82rem; line-height: 1.35; }

ul { display: grid; gap: 4px; min-height: 0; overflow-y: auto; }

.choice {
  display: grid;
  align-content: center;
  justify-content: stretch;
  gap: 0;
  width: 100%;
  height: auto;
  min-height: 44px;
  padding: 3px 6px;
  border: 1px solid var(--line);
  border-radius: 8px;
  text-align: start;
  white-space: normal;
  cursor: pointer;
}

.choice:hover { background: #ffffff0d; }
.choice:focus-visible { outline-offset: -2px; }
.choice[aria-current="true"] { border-color: var(--ink); }
.home { color: var(--ink); font-size: 0.68rem; font-style: italic; }

footer { display: flex; flex-wrap: wrap; gap: 8px; justify-content: end; }

/* The look would fill the chosen row with the color of the bang's line. */
@media (forced-colors: active) {
  .choice[aria-current="true"] { forced-color-adjust: auto; border: 3px solid Highlight; background: Canvas; color: CanvasText; }
}

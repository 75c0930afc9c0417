@import "stet/look";
@import "./phones.css";

@palette { color: #f7791a; gray: cool }

:root {
  color-scheme: dark;
  --night: #0d0a1a;
  /* Words that float on the picture have this behind them, which it shows through. */
  --dusk: #0d0a1ac4;
  --panel: #171229;
  --line: #2c2447;
  --line-strong: #55497f;
  --ink: #f3eefc;
  --ink-soft: #b4a9d1;
  --warm: #feb914;
  --cold: #7fb8ff;
  /* The picture is kept small enough for the strip below it to fit in the window. */
  --picture-width: max(700px, (100dvh - 256px) * 1.6);
  --font-heading: "Iowan Old Style", "Palatino Linotype", Palatino, Georgia, serif;
  --font-figures: ui-monospace, "SF Mono", Menlo, Consolas, monospace;
}

/* The page is always dark, and the look's grays are tinted to match it. */
.page.dark {
  --background: var(--night);
  --popover: var(--panel);
  --secondary: #352b57;
  --accent: #443870;
}

html, body { background: var(--night); color: var(--ink); }

/* Presses on one spot must never erase a case. So the button that erases keeps to the left half of
   the window, and those that lead to it keep to the right: "It was Dad" here, and "Start this one
   over" in verdict.css. */
.confirm-buttons button { max-width: calc(50% - 4px); height: auto; white-space: normal; }
.confirm-buttons .danger { order: -1; margin-right: auto; }

/* The notice of lost notes may name hundreds of cases. */
.toast { max-height: 40dvh; overflow-y: auto; align-items: start; }

/* Both screens have a picture on the left, and a notebook on the right. */
.spread {
  display: grid;
  grid-template-columns: minmax(0, var(--picture-width)) minmax(340px, 400px);
  gap: 20px;
  justify-content: center;
  align-items: start;
}

.stage { position: sticky; top: 10px; display: grid; gap: 12px; container-type: inline-size; }

.notebook { display: grid; gap: 16px; }

.notebook h2 {
  display: flex;
  justify-content: space-between;
  margin: 0 0 6px;
  color: var(--ink-soft);
  font: 600 0.72rem var(--font-sans);
  letter-spacing: 0.09em;
  text-transform: uppercase;
}

.notebook h2 small { font: inherit; }

/* A list with no bullets or spacing, for a view to lay out as it likes. */
:where(.bare-list) { margin: 0; padding: 0; list-style: none; }
:where(.bare-list > li) { margin: 0; }

.clue { padding: 1px 6px; border-radius: 99px; background: var(--secondary); color: var(--ink); white-space: nowrap; }
.nothing-yet { margin: 0; color: var(--ink-soft); font-size: 0.82rem; font-style: italic; }

@media (width < 1000px) {
  .spread { grid-template-columns: minmax(0, 1fr); }
  .stage { position: static; }
  .notebook { display: contents; }
}

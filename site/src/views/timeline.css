.reading, .axis { display: grid; grid-template-columns: 7.6rem minmax(0, 1fr) 6.1rem; gap: 0 6px; }
.reading { font-size: 0.8rem; line-height: 1.15; }

.axis { color: var(--ink-soft); font-size: 0.66rem; }

/* Each label is centered on its end of the track, so the two stay apart when the track is short. */
.axis span { grid-area: 1 / 2; justify-self: start; translate: -50%; white-space: nowrap; }
.axis span + span { justify-self: end; translate: 50%; }

.what, .when { display: grid; align-content: center; min-height: 2.1rem; }
.what b { font-weight: 600; }
small { color: var(--ink-soft); font-size: 0.68rem; }
.when { font-size: 0.74rem; font-variant-numeric: tabular-nums; text-align: right; }
.remarks { display: flex; flex-wrap: wrap; gap: 0 4px; justify-content: end; }
.remarks:empty { display: none; }

/* The track runs on behind the clues, so that the bang is one unbroken line. */
.clues { grid-area: 2 / 1 / auto / -1; z-index: 1; display: flex; gap: 4px; align-items: center; margin-bottom: 5px; }
.clue { color: var(--ink); }
.waiting { color: var(--warm); }

/* With no date to draw, a row has no track, and takes one line. */
.is-undated { grid-template-columns: 1fr auto; padding-top: 3px; }
.is-undated :is(.what, .when) { display: flex; flex-wrap: wrap; gap: 0 6px; align-items: baseline; min-height: 0; }

/* There's a line for each minute. */
.track {
  position: relative;
  grid-area: 1 / 2 / 3;
  border-right: 1px solid var(--line);
  background: linear-gradient(90deg, var(--line) 1px, transparent 0) 0 0 / 10% 100%;
}

.track i { position: absolute; min-width: 4px; transition: left 0.7s, right 0.7s; }
.bang { top: 0; bottom: 0; background: #ffffff38; }
.bar { top: 0.55rem; height: 1rem; border-radius: 2px; background: var(--warm); }

/* Blue and dashed means skewed, and green means the cat. A row may be both. */
.is-skewed .bar { background: none; outline: 1.5px dashed var(--cold); }
.is-skewed .when, .skewed { color: var(--cold); }

.is-cat { --cat: #7fe3a1; }
.is-cat .bar { background: var(--cat); outline-offset: 1.5px; }
.cat { color: var(--cat); }

/* A contrast theme has few colors, so there the cat's bar is striped. */
@media (forced-colors: active) {
  .track { --warm: CanvasText; --cold: CanvasText; }
  .track i { forced-color-adjust: none; }
  .bang { background: Highlight; }
  .bar { box-shadow: 0 0 0 2px Canvas; }
  .is-skewed .bar { background: Canvas; outline-width: 2px; }
  .is-cat .bar { background: repeating-linear-gradient(CanvasText 0 2px, Canvas 0 4.67px); }
}

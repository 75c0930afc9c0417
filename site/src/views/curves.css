.curves { flex: none; width: 256px; overflow: visible; }

text { fill: var(--ink-soft); font-size: 10px; }
.side { text-anchor: end; }
.below { text-anchor: middle; }
.axes { fill: none; stroke: var(--line-strong); }

polyline { fill: none; stroke: #c9569b; stroke-width: 1.3; }
.curve text { paint-order: stroke; stroke: var(--panel); stroke-width: 4px; text-anchor: middle; }
.is-faint polyline { stroke: var(--line-strong); stroke-width: 1; }
.is-chosen polyline { stroke: var(--warm); stroke-width: 2.2; }
.is-faint text, .is-chosen text { display: none; }

.marker path { fill: none; stroke: var(--ink); stroke-dasharray: 2 3; }
.marker circle, .marker text { fill: var(--ink); }

/* A contrast theme changes what's behind a drawing, but not the drawing. */
@media (forced-colors: active) {
  .curves { --ink: CanvasText; --ink-soft: CanvasText; --line-strong: GrayText; --panel: Canvas; --warm: Highlight; }
}

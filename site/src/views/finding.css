.finding {
  display: flex;
  gap: 16px;
  align-items: center;
  min-height: 170px;
  padding: 10px 14px;
  border-radius: 10px;
  background: var(--panel);
}

canvas {
  flex: none;
  width: 200px;
  aspect-ratio: 1.6;
  border: 5px solid #f3eefc;
  border-radius: 2px;
  rotate: -1.5deg;
  animation: develop 0.5s ease-out;
}

@keyframes develop {
  from { filter: brightness(3); rotate: 3deg; scale: 1.08; }
}

.words { display: grid; flex: 1; gap: 5px; }
h2 { margin: 0; font: 600 1.2rem / 1.1 var(--font-heading); }
p { margin: 0; font-size: 0.86rem; line-height: 1.38; }
.kind, .controls { color: var(--ink-soft); font-size: 0.78rem; }
.controls b { color: var(--warm); }
.clues { display: flex; flex-wrap: wrap; gap: 4px 10px; align-items: center; }
.whose { color: var(--warm); }
.skew-warning, .correction { color: var(--cold); }

@container (width < 800px) {
  .finding { gap: 12px; min-height: 124px; padding: 6px 12px; }
  .finding :global(.curves) { width: 190px; }
  .words { flex-basis: 170px; gap: 2px; }
  p { font-size: 0.8rem; }
  canvas { width: 130px; }
}

@container (width < 560px) {
  .finding { flex-wrap: wrap; justify-content: center; padding: 12px; }
  .finding :global(.curves) { width: 240px; }
}

@media (prefers-reduced-motion: reduce) {
  canvas { animation: none; }
}

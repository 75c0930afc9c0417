.finding {
  display: flex;
  gap: 16px;
  align-items: center;
  min-height: 170px;
  padding: 10px 14px;
  border-radius: 10px;
  background: var(--panel);
}

canvas {
  flex: none;
  width: 200px;
  aspect-ratio: 1.6;
  border: 5px solid #f3eefc;
  border-radius: 2px;
  rotate: -1.5deg;
  animation: develop 0.5s ease-out;
}

@keyframes develop {
  from { filter: brightness(3); rotate: 3deg; scale: 1.08; }
}

.words { display: grid; flex: 1; gap: 5px; }
h2 { margin: 0; font: 600 1.2rem / 1.1 var(--font-heading); }
p { margin: 0; font-size: 0.86rem; line-height: 1.38; }
.kind, .controls { color: var(--ink-soft); font-size: 0.78rem; }
.controls b { color: var(--warm); }
.doubt, .correction { color: var(--cold); }

@media (width < 760px) {
  .finding { flex-wrap: wrap; justify-content: center; }
  .words { flex-basis: 150px; }
  canvas { width: 130px; }
}

@media (prefers-reduced-motion: reduce) {
  canvas { animation: none; }
}

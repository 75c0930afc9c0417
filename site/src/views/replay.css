canvas {
  display: block;
  width: 100%;
  border-radius: 10px;
  background: radial-gradient(ellipse at 50% 55%, #3b3566, #141230 75%);
  animation: lights-on 1.1s ease-out;
}

@keyframes lights-on {
  from { filter: brightness(0.15); }
}

@media (prefers-reduced-motion: reduce) {
  canvas { animation: none; }
}

.player { display: grid; gap: 10px; padding: 12px 14px; border-radius: 10px; background: var(--panel); }

.controls { display: flex; flex-wrap: wrap; gap: 8px 12px; align-items: center; }
.slider { flex: 1 1 150px; width: auto; }
.controls label { display: flex; gap: 6px; align-items: center; font-size: 0.82rem; }
.time { width: 4.6rem; font-size: 0.9rem; font-variant-numeric: tabular-nums; }

ul { display: grid; grid-template-columns: repeat(auto-fit, minmax(130px, 1fr)); gap: 6px; }

.caption {
  display: grid;
  align-content: start;
  min-height: 4.3rem;
  padding: 6px 9px;
  border: 1px solid var(--line);
  border-radius: 8px;
  font-size: 0.8rem;
  line-height: 1.35;
}

.caption span { color: var(--ink-soft); }
.is-caught { border-color: var(--warm); }
.is-caught span { color: var(--warm); }

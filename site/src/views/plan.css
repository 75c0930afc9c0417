.plan {
  position: relative;
  aspect-ratio: 5 / 4;
  overflow: hidden;
  border: 1px solid var(--line-strong);
  border-radius: 4px;
}

.plan button {
  position: absolute;
  display: grid;
  place-items: center;
  min-height: 0;
  padding: 0;
  border: 1px solid var(--line-strong);
  border-radius: 0;
  color: var(--ink-soft);
  font-size: 0.66rem;
  line-height: 1.1;
  text-align: center;
  cursor: pointer;
}

.plan button:hover { background: #ffffff14; color: var(--ink); }
.plan button:focus-visible { outline-offset: -3px; }
.plan button[aria-current] { background: #71209b55; color: var(--ink); }

/* A dot, with a wedge for her field of view. */
.you {
  position: absolute;
  width: 72px;
  height: 72px;
  translate: -50% -50%;
  border-radius: 50%;
  background:
    radial-gradient(circle, var(--warm) 4px, transparent 5px),
    conic-gradient(from 48deg, #feb91466 84deg, transparent 0);
  mask: radial-gradient(circle, black 20%, transparent 70%);
  pointer-events: none;
}

@media (forced-colors: active) {
  .plan button[aria-current] { border: 2px solid Highlight; background: Canvas; color: CanvasText; font-weight: 600; }

  .you {
    forced-color-adjust: none;
    width: 40px;
    height: 40px;
    background:
      radial-gradient(circle, CanvasText 4px, Canvas 5px 6px, transparent 7px),
      conic-gradient(from 60deg, Highlight 60deg, transparent 0);
    mask: none;
  }
}

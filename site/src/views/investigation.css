.picture-area { position: relative; touch-action: none; }

.advice {
  position: absolute;
  z-index: 1;
  top: 10px;
  left: 50%;
  width: max-content;
  max-width: 94%;
  margin: 0;
  padding: 5px 14px;
  translate: -50%;
  border-radius: 16px;
  background: #0d0a1ac4;
  font-size: 0.85rem;
  text-align: center;
  pointer-events: none;
}

.plan-holder {
  position: absolute;
  bottom: 10px;
  left: 10px;
  width: clamp(164px, 22%, 240px);
  border-radius: 4px;
  background: #0d0a1ac4;
}

@media (width < 760px) {
  .picture-area { display: grid; gap: 8px; touch-action: auto; }
  .advice { position: static; width: auto; max-width: none; min-height: 3em; padding: 0; translate: none; }
  .plan-holder { position: static; justify-self: center; width: 200px; }
}

/* On a phone on its side, the advice and the plan go beside the picture, where a swipe scrolls. */
@media (orientation: landscape) and (height < 550px) and (width < 1000px) {
  .picture-area {
    display: grid;
    grid-template: "picture advice" 1fr "picture plan" auto / minmax(0, var(--sideways-picture-width)) clamp(164px, 25%, 200px);
    gap: 8px;
    justify-content: center;
    touch-action: auto;
  }

  .picture-area > :global(.viewfinder) { grid-area: picture; align-self: start; }
  .advice { grid-area: advice; position: static; width: auto; max-width: none; padding: 0; translate: none; }
  .plan-holder { grid-area: plan; position: static; width: 100%; }
}

@media (forced-colors: active) {
  .plan-holder { background: Canvas; }
}

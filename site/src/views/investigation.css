.picture-area { position: relative; touch-action: none; }

.advice {
  position: absolute;
  z-index: 1;
  top: 10px;
  left: 50%;
  width: max-content;
  max-width: 94%;
  margin: 0;
  padding: 5px 14px;
  translate: -50%;
  border-radius: 16px;
  background: var(--dusk);
  font-size: 0.85rem;
  text-align: center;
  pointer-events: none;
}

.plan-holder {
  position: absolute;
  bottom: 10px;
  left: 10px;
  width: clamp(164px, 22%, 240px);
  border-radius: 4px;
  background: var(--dusk);
}

/* At this width phones.css stops them floating, and they go above and below the picture. */
@media (width < 760px) {
  .advice { min-height: 3em; }
  .plan-holder { justify-self: center; width: 200px; }
}

@media (forced-colors: active) {
  .plan-holder { background: Canvas; }
}

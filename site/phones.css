/* A phone on its side is any landscape window under 550 pixels tall. A media query can't use a
   variable, so every rule that needs that limit is in this file, and its three queries change
   together. Each selector begins with .page, to outrank the views' own sheets. */

/* Whichever way up a phone is, its picture is too small for the advice and the plan to float on. */
@media (width < 760px), (orientation: landscape) and (height < 550px) and (width < 1000px) {
  .page .picture-area { display: grid; gap: 8px; touch-action: auto; }
  .page .advice { position: static; width: auto; max-width: none; padding: 0; translate: none; }
  .page .plan-holder { position: static; }
}

/* It has small rings too, and no color scale. */
@media (width < 640px), (orientation: landscape) and (height < 550px) and (width < 1000px) {
  .page .ring { width: 40px; height: 40px; }
  .page .ring span, .page .meter p { font-size: 0.65rem; }
  .page .meter b { font-size: 0.85rem; }
  .page .meter em { width: 4.4rem; white-space: normal; }
  .page .scale { display: none; }
}

@media (orientation: landscape) and (height < 550px) {
  /* A picture this wide is just under four fifths as tall as the window. */
  :root { --sideways-picture-width: calc(79.5svh * 1.6); }

  /* The advice and the plan go beside the picture, where a swipe scrolls. */
  @media (width < 1000px) {
    .page .picture-area {
      grid-template: "picture advice" 1fr "picture plan" auto / minmax(0, var(--sideways-picture-width)) clamp(164px, 25%, 200px);
      justify-content: center;
    }

    .page .viewfinder { grid-area: picture; align-self: start; }
    .page .advice { grid-area: advice; }
    .page .plan-holder { grid-area: plan; width: 100%; }
    .page .replay { max-width: var(--sideways-picture-width); margin-inline: auto; }
  }

  /* The very longest phones have room for the notebook beside the picture. */
  @media (width >= 1000px) {
    .page { --picture-width: var(--sideways-picture-width); }
  }
}

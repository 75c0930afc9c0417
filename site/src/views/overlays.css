/* The meter's and the scale's figures have solid backings, and lie above the rings and their labels. */
.meter {
  position: absolute;
  z-index: 2;
  width: 22px;
  height: 22px;
  translate: -50% -50%;
  --white-arms:
    linear-gradient(90deg, white 35%, transparent 0 65%, white 0) center / 100% 2px no-repeat,
    linear-gradient(white 35%, transparent 0 65%, white 0) center / 2px 100% no-repeat;
  background: var(--white-arms);
  filter: drop-shadow(0 1px 2px #000a);
  pointer-events: none;
}

.meter p {
  position: absolute;
  top: 50%;
  left: 27px;
  display: grid;
  margin: 0;
  padding: 3px 6px;
  border-radius: 6px;
  background: var(--night);
  font-size: 0.75rem;
  line-height: 1.25;
  white-space: nowrap;
}

.meter.is-leftward p { left: auto; right: 27px; text-align: right; }
.meter b { font: 600 0.9rem var(--font-figures); }
.meter em { color: var(--warm); font-style: normal; font-weight: 600; }

.surface {
  position: absolute;
  right: 10px;
  bottom: 10px;
  margin: 0;
  padding: 3px 10px;
  border-radius: 12px;
  background: var(--dusk);
  font-size: 0.78rem;
  pointer-events: none;
}

.ring {
  position: absolute;
  z-index: 1;
  width: 58px;
  height: 58px;
  padding: 0;
  translate: -50% -50%;
  border: 1.5px solid #ffffffb0;
  border-radius: 50%;
  background: none;
  color: white;
  cursor: pointer;
}

.ring:hover, .ring:focus-visible { border-color: white; box-shadow: 0 0 0 4px #ffffff30; }
.ring.is-read { border: 1.5px dashed #ffffff60; }

.ring span {
  position: absolute;
  bottom: 100%;
  left: 50%;
  translate: -50% -3px;
  font-size: 0.75rem;
  white-space: nowrap;
  text-shadow: 0 1px 3px #000;
}

.ring.is-read span::before { content: "✓ "; }

/* A footprint's ring lies under the things' rings and the plan, so it never takes their clicks. */
.footprint { z-index: 0; border-color: var(--warm); }
.footprint span { pointer-events: none; }
.has-room-below span { top: 100%; bottom: auto; translate: -50% 1px; }

.scale { position: absolute; z-index: 1; top: 22%; right: 10px; height: 56%; pointer-events: none; }
.colors { stroke: #ffffff70; }
.backing { fill: var(--night); }
.scale text { fill: #ffffffd0; font: 9px var(--font-figures); text-anchor: end; }

/* The picture ignores a contrast theme, so what's on it is white, edged with black. */
@media (forced-colors: active) {
  .meter, .ring { forced-color-adjust: none; }
  .meter p, .ring span { forced-color-adjust: auto; }

  .meter {
    background:
      var(--white-arms),
      linear-gradient(90deg, black 40%, transparent 0 60%, black 0) center / 100% 6px no-repeat,
      linear-gradient(black 40%, transparent 0 60%, black 0) center / 6px 100% no-repeat;
  }

  .ring, .ring.is-read { border-width: 3px; border-color: white; box-shadow: 0 0 0 2px black, inset 0 0 0 2px black; }
  .ring.footprint { border-color: var(--warm); }
}

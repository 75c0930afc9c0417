ul { display: grid; gap: 6px; }

.statement {
  display: grid;
  grid-template: "face name choices" auto "face words words" 1fr / 46px 1fr auto;
  gap: 0 10px;
  padding: 7px 10px 8px;
  border-radius: 8px;
  background: var(--panel);
}

.statement :global(.portrait) { grid-area: face; align-self: center; }
h3 { grid-area: name; align-self: center; margin: 0; font-size: 1rem; }
h3 small { color: var(--ink-soft); font: 0.7rem var(--font-sans); }
p { grid-area: words; margin: 0; color: var(--ink-soft); font-size: 0.82rem; line-height: 1.35; }
strong { color: var(--ink); }

.choices { grid-area: choices; display: flex; gap: 10px; align-items: center; }
.choices label { display: flex; gap: 4px; align-items: center; font-size: 0.72rem; }
.choices button { min-height: 24px; height: 24px; padding: 0 9px; font-size: 0.72rem; }
.is-believed :global(.portrait) { filter: grayscale(1); opacity: 0.5; }
.is-believed strong { color: var(--ink-soft); font-weight: 400; }

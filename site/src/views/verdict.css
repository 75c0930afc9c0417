ul { display: grid; }
li { display: flex; gap: 10px; align-items: center; }
p { margin: 0; font-size: 0.82rem; line-height: 1.35; }

.verdict {
  display: grid;
  gap: 10px;
  justify-items: center;
  padding: 18px 16px;
  border: 1px solid var(--line-strong);
  border-radius: 10px;
  background: var(--panel);
  text-align: center;
}

.verdict.is-right {
  border-color: #f7791a;
  background: radial-gradient(circle at 50% 60px, #a82a8e70, transparent 60%), var(--panel);
}

.verdict :global(.portrait) { width: 84px; height: 84px; }

.verdict h2 {
  margin: 0;
  outline: none;
  color: var(--ink);
  font: 600 1.7rem / 1.1 var(--font-heading);
  letter-spacing: 0;
  text-transform: none;
}

blockquote { margin: 0; padding: 0; border: 0; color: var(--ink); font: italic 1.05rem var(--font-heading); }

.merits { gap: 3px; margin: 4px 0; color: var(--ink-soft); font-size: 0.85rem; text-align: left; }
.is-earned { color: var(--ink); }
.is-earned :global(svg) { color: var(--warm); fill: currentColor; }

/* Starting over keeps to the right half, for the reason that style.css gives. */
.onward { display: grid; grid-template-columns: repeat(2, minmax(0, 1fr)); gap: 8px; }
.onward button { height: auto; padding-inline: 4px; white-space: normal; }
.start-over { grid-column: 2; }

.truths { gap: 6px; }
.truths li { padding: 7px 10px; border-radius: 8px; background: var(--panel); }
.said { color: var(--ink-soft); }
.said b { color: var(--ink); }
.is-lie .truth { color: var(--warm); }

/* In one column, the verdict comes first, with the replay straight after it. */
@media (width < 1000px) {
  .verdict { order: -1; }
}

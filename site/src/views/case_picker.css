nav { display: flex; gap: 4px; align-items: center; }
p { min-width: min(14.5rem, 100vw - 96px); margin: 0; color: var(--ink-soft); font-size: 0.9rem; text-align: center; }
b { color: var(--ink); }

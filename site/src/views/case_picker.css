nav { display: flex; gap: 4px; align-items: center; }
p { min-width: 14.5rem; margin: 0; color: var(--ink-soft); font-size: 0.9rem; text-align: center; }
b { color: var(--ink); }

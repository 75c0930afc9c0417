.help { width: min(620px, 100% - 20px); max-width: none; }
h2 { margin: 0; outline: none; font: 600 1.5rem var(--font-heading); }
h3 { margin: 0; font: 600 1.1rem var(--font-heading); }
ol, ul { display: grid; gap: 6px; margin: 12px 0; padding-left: 1.3em; font-size: 0.9rem; line-height: 1.4; }
li { margin: 0; }
.your-cases { margin: 12px 0; font-size: 0.9rem; line-height: 1.4; }
b { color: var(--warm); }

.reference { display: flex; flex-wrap: wrap; gap: 12px 24px; align-items: center; margin-bottom: 14px; }
dl { display: grid; grid-template-columns: auto auto; gap: 8px 12px; margin: 0; font-size: 0.82rem; }
dt { display: flex; gap: 2px; }
dd { margin: 0; color: var(--ink-soft); }

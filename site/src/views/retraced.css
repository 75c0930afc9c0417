p { margin: 0; color: var(--ink-soft); font-size: 0.82rem; }
b { font-weight: 600; }
.true-square small { color: var(--ink-soft); font-size: 0.68rem; }
.hers { font-style: italic; }

.true-square.right { border-color: var(--warm); }
.true-square.right .grade { color: var(--warm); }
.true-square.missed { border-color: #e04553; }
.true-square.missed .grade { color: #ff9aa2; }
.true-square.not_counted { border-style: dashed; background: none; }

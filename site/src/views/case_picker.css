nav { display: flex; gap: 4px; align-items: center; }

.case-name {
  width: min(17.5rem, 100vw - 100px);
  height: auto;
  min-height: 36px;
  padding: 2px 8px;
  border: 1px solid var(--line-strong);
  background: var(--panel);
  color: var(--ink-soft);
  font-size: 0.9rem;
  font-weight: normal;
  line-height: 1.15;
  white-space: normal;
}

.case-name:hover { background: var(--secondary); }
.case-name span { flex: 1; }
b { color: var(--ink); white-space: nowrap; }

@media (width < 640px) {
  .case-name { margin-block: 4px; padding-inline: 4px; gap: 2px; font-size: 0.8rem; }
}

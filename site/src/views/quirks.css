ul { display: flex; flex-wrap: wrap; gap: 6px; }

.quirk {
  display: flex;
  gap: 5px;
  align-items: center;
  padding: 3px 10px 3px 8px;
  border: 1px dashed var(--line-strong);
  border-radius: 99px;
  color: var(--ink-soft);
  font-size: 0.76rem;
}

.is-logged { border: 1px solid; color: var(--cold); }
.is-logged.is-warm { color: var(--warm); }

.mark {
  --mark: var(--right);
  display: flex;
  flex-wrap: wrap;
  align-items: center;
  justify-content: space-between;
  gap: 0 12px;
  padding: 4px 16px;
  border: 2px solid color-mix(in srgb, var(--mark) 35%, var(--sheet));
  border-radius: 12px;
  background: color-mix(in srgb, var(--mark) 6%, var(--sheet));
}

.wrong { --mark: var(--wrong); }
.pinyin { color: var(--tone); font: 2.2rem / 1.3 var(--font-pinyin); overflow-wrap: anywhere; }
.result { font-size: 0.85rem; line-height: 1.35; }
strong { display: flex; align-items: center; gap: 4px; color: var(--mark); font-size: 1rem; }

@media (max-width: 680px) {
  .mark { flex-direction: column; justify-content: center; padding: 6px; text-align: center; }
  .result { font-size: 0.78rem; }
  strong { justify-content: center; }

  /* The remark may be long, so the buttons come before it, in two rows. */
  .remark { order: 1; min-height: 0; }
  .actions .primary { flex-basis: 100%; }
  .speaker { display: none; }

  .actions button:not(.primary) {
    flex: 1 1 0;
    min-width: 0;
    padding: 2px 6px;
    font-size: 0.85rem;
    line-height: 1.2;
    white-space: normal;
  }
}

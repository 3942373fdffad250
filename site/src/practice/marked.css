.mark {
  --mark: var(--right);
  display: flex;
  flex-wrap: wrap;
  align-items: center;
  justify-content: space-between;
  gap: 0 12px;
  padding: 4px 16px;
  border: 2px solid color-mix(in srgb, var(--mark) 35%, var(--sheet));
  border-radius: 12px;
  background: color-mix(in srgb, var(--mark) 6%, var(--sheet));
}

.wrong { --mark: var(--wrong); }
.pinyin { color: var(--tone); font: 2.2rem / 1.3 var(--font-pinyin); overflow-wrap: anywhere; }
.result { font-size: 0.85rem; line-height: 1.35; }
strong { display: flex; align-items: center; gap: 4px; color: var(--mark); font-size: 1rem; }

@media (max-width: 680px) {
  .mark { flex-direction: column; justify-content: center; padding: 6px; text-align: center; }
  .result { font-size: 0.78rem; }
  strong { justify-content: center; }
}

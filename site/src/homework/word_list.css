ul { margin: 0; padding: 0; list-style: none; }

li {
  display: flex;
  flex-wrap: wrap;
  align-items: baseline;
  justify-content: end;
  gap: 0 12px;
  margin: 0;
  padding-block: 8px;
  border-top: 1px solid var(--rule);
}

li .listed { flex: 1 1 10rem; justify-content: start; margin: 0; }
.reading { font-size: 0.92rem; overflow-wrap: anywhere; text-align: end; }
.reading span { color: var(--tone); font-family: var(--font-pinyin); }
b { margin-inline-start: 4px; font-variant-numeric: tabular-nums; white-space: nowrap; }

.grid { display: grid; gap: 6px; min-width: 0; }
h3 { color: var(--muted-foreground); font-size: 0.88rem; font-weight: 400; }
.grid :global(table) { width: 100%; min-width: 0; table-layout: fixed; }

.grid :global(th), .grid :global(td) {
  height: auto;
  padding: 2px;
  border: 0;
  background: var(--sheet);
  text-align: center;
}

.grid :global(th) { font-size: 0.78rem; }

.row-name {
  display: flex;
  align-items: center;
  justify-content: center;
  gap: 8px;
  font-size: 0.85rem;
  font-weight: 600;
}

.cell {
  position: relative;
  isolation: isolate;
  display: block;
  overflow: hidden;
  border-radius: 7px;
  font-size: 0.85rem;
  font-variant-numeric: tabular-nums;
  line-height: 32px;
}

i { position: absolute; z-index: -1; inset: 0; background: var(--right); }
.slip i { background: var(--wrong); }
.slip { font-weight: 600; }
.blank { color: var(--muted-foreground); font-size: 0.75rem; }

.summary { display: grid; gap: 4px; margin-top: 8px; text-align: center; }
h2 { font-size: 2.3rem; }
.total { font-size: 1.15rem; }

.by-position {
  display: flex;
  flex-wrap: wrap;
  justify-content: center;
  gap: 0 20px;
  font-size: 0.92rem;
}

.words { display: grid; grid-template-columns: repeat(5, 1fr); gap: 8px; }
.remark { min-height: 0; }

.word-tile {
  display: grid;
  grid-template-columns: 1fr 1fr;
  justify-items: center;
  gap: 4px;
  padding: 4px 6px 6px;
  border: 2px solid var(--rule);
  border-radius: 12px;
}

.word-tile:hover { border-color: var(--muted-foreground); }
.portrait { grid-column: 1 / -1; width: 36px; }

.half {
  display: grid;
  justify-items: center;
  width: 100%;
  padding-block: 4px;
  border-radius: 8px;
  color: var(--right);
}

.half span { display: flex; align-items: center; gap: 2px; font-size: 0.85rem; font-weight: 600; }
.missed { background: color-mix(in srgb, var(--wrong) 12%, var(--sheet)); color: var(--wrong); }

@media (max-width: 680px) {
  .words { gap: 4px; }
  .word-tile { gap: 2px 0; padding-inline: 1px; font-size: 0.7rem; }
  .half span { gap: 0; font-size: 0.72rem; }
}

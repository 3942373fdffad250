.open-word {
  display: grid;
  flex: 0 0 100%;
  grid-template-columns: minmax(0, 1fr) auto;
  align-items: center;
  gap: 4px 8px;
  min-width: 0;
  margin-bottom: 4px;
  padding: 4px 10px 10px;
  border: 1px solid var(--rule);
  border-radius: 10px;
}

.tones { font-size: 1rem; font-weight: 600; font-variant-numeric: tabular-nums; }
button { margin-inline-end: -6px; }
.curves, .studied { grid-column: 1 / -1; }

.curves {
  --curve-width: 13;
  display: grid;
  grid-template-columns: repeat(2, minmax(0, 200px));
  justify-content: center;
  gap: 8px;
}

.studied { margin-top: 4px; text-align: center; }

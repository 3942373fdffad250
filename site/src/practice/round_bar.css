.round-bar {
  display: flex;
  flex-wrap: wrap;
  align-items: center;
  justify-content: space-between;
  gap: 6px 16px;
}

.pills { display: flex; flex: 0 1 340px; gap: 5px; }

.pill {
  display: flex;
  flex: 1;
  gap: 1px;
  height: 10px;
  overflow: hidden;
  border-radius: 5px;
  background: var(--sunken);
}

.current { outline: 2px solid var(--foreground); outline-offset: 1px; }
i { flex: 1; }
.hit { background: var(--right); }
.miss { background: repeating-linear-gradient(135deg, var(--wrong) 0 2px, transparent 2px 4px); }

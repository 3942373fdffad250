.mix-ups { display: grid; gap: 8px; width: 100%; margin-top: 6px; }

ul {
  display: grid;
  grid-template-columns: repeat(auto-fill, minmax(min(310px, 100%), 1fr));
  gap: 10px;
  margin: 0;
  padding: 0;
  list-style: none;
}

li {
  display: grid;
  align-content: start;
  margin: 0;
  padding: 12px;
  border-radius: 14px;
  background: var(--sunken);
}

li > span { font-size: 0.88rem; }
.versions { display: flex; flex-wrap: wrap; gap: 6px; margin-top: 8px; }
.versions + span { margin-top: 6px; }
button { flex: 1; padding-inline: 8px; background: var(--sheet); font-size: 0.85rem; }
.glyphs { display: flex; gap: 3px; font-size: 0.62rem; }

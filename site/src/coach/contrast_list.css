.contrasts {
  display: grid;
  align-content: start;
  gap: 6px;
  padding: 18px 20px 12px;
  font-size: 0.88rem;
  line-height: 1.4;
}

ul { display: grid; gap: 2px; margin: 0 -8px; padding: 0; list-style: none; }

li {
  display: grid;
  grid-template-columns: auto 1fr auto;
  align-items: center;
  gap: 2px 10px;
  margin: 0;
  padding: 5px 8px;
  border-radius: 10px;
}

.glyphs { display: flex; gap: 5px; font-size: 0.66rem; }
.width { color: var(--muted-foreground); font-size: 0.8rem; text-align: end; }
.exaggerated { background: var(--sunken); }
.exaggerated .width { color: var(--primary-text); font-weight: 600; }

.funnel { display: flex; align-items: center; gap: 4px; }

.funnel i {
  width: 7px;
  border-radius: 4px;
  background: var(--rule);
  transition: background-color 0.4s;
}

.funnel .reached { background: var(--primary-text); }

.credits { display: flex; grid-column: 2 / -1; gap: 16px; }
.seats { display: flex; align-items: center; gap: 4px; height: 26px; }
b { color: var(--tone); }

.waiting { color: var(--muted-foreground); font-size: 0.78rem; }

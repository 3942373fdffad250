.verdict {
  display: grid;
  align-content: start;
  gap: 6px;
  padding: 18px 20px;
  font-size: 0.88rem;
  line-height: 1.4;
}

.finding { font: 600 1.5rem / 1.2 var(--font-heading); }
.leanings { font-size: 0.8rem; }

.alternating {
  display: flex;
  align-items: center;
  gap: 8px;
  padding: 5px 10px;
  border-radius: 8px;
  background: color-mix(in srgb, var(--primary-text) 12%, var(--sheet));
  color: var(--primary-text);
  font-size: 0.82rem;
  font-weight: 600;
}

.score-bar { display: grid; grid-template-columns: 5.4rem 1fr 4rem; align-items: center; gap: 8px; }
.track { height: 8px; overflow: hidden; border-radius: 4px; background: var(--sunken); }

.fill {
  display: block;
  height: 100%;
  border-radius: 4px;
  background: var(--right);
  transition: width 0.4s;
}

.figure { font-variant-numeric: tabular-nums; text-align: end; }

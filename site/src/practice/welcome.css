.intro {
  display: grid;
  justify-items: center;
  gap: 8px;
  margin-block: 14px 6px;
  text-align: center;
}

h2 { font-size: clamp(1.8rem, 5vw, 2.8rem); line-height: 1.1; }
.intro p { max-width: 35rem; text-wrap: balance; }
.samples { display: grid; grid-template-columns: repeat(4, 1fr); gap: 10px; }

.sample {
  --curve-width: 15;
  display: grid;
  justify-items: center;
  padding: 6px 6px 8px;
  border: 2px solid var(--rule);
  border-radius: 20px;
  touch-action: manipulation;
}

.sample:hover { border-color: var(--tone); }
.sample > span:first-of-type { margin-top: 8px; }
b, i { color: var(--tone); }
.example { color: var(--muted-foreground); font-size: 0.85rem; }
i { font: 1.5rem / 1.2 var(--font-pinyin); }

.remark { min-height: 0; align-content: start; }
.actions .primary { min-width: 240px; margin-inline: auto; }

@media (max-width: 680px) {
  .intro { margin-block: 0; font-size: 0.92rem; }
  .samples { gap: 4px; }
  .sample { padding: 3px 3px 6px; border-radius: 16px; font-size: 0.8rem; }
  .example { display: grid; justify-items: center; font-size: 0.75rem; }
}

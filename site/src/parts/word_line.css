.word {
  display: flex;
  flex-wrap: wrap;
  align-items: baseline;
  justify-content: center;
  gap: 0 10px;
  overflow-wrap: anywhere;
}

.characters, .spelling { color: var(--foreground); font-size: 1.4rem; line-height: 1.3; }
.spelling { font-family: var(--font-pinyin); }
.meaning { color: var(--muted-foreground); font-size: 1rem; }

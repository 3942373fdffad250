.page { max-width: 1140px; margin-inline: auto; padding: 0 clamp(10px, 2.5vw, 24px) 32px; }

header {
  display: flex;
  flex-wrap: wrap;
  align-items: center;
  justify-content: space-between;
  gap: 4px 24px;
  padding-block: 14px;
}

h1 { display: flex; align-items: center; gap: 10px; font-size: 1.55rem; }
main { display: flex; flex-direction: column; gap: 12px; }

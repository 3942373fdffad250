h2 { font-size: 1.4rem; }
.findings { display: grid; grid-template-columns: repeat(2, minmax(0, 1fr)); gap: 16px; }

.overview {
  display: flex;
  grid-column: 1 / -1;
  flex-wrap: wrap;
  align-items: center;
  justify-content: space-between;
  gap: 12px;
}

.overview h2 { font-size: 1.7rem; }
.covers { margin-top: 10px; }
.position { display: grid; gap: 14px; }
.position header { display: flex; align-items: baseline; justify-content: space-between; }
.percent { font-weight: 600; }

.nothing-yet {
  display: grid;
  justify-items: center;
  gap: 12px;
  padding-block: 72px;
  text-align: center;
}

.nothing-yet .row { justify-content: center; }
.portrait { width: 96px; }

@media (max-width: 820px) {
  .findings { grid-template-columns: minmax(0, 1fr); }
}

.stage { min-height: 664px; }
aside { display: grid; gap: 16px; }

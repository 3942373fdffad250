.column {
  --curve-width: 6;
  display: grid;
  justify-items: center;
  padding: 0 0 8px;
  border-radius: 14px;
  font-size: clamp(0.75rem, 2vw, 0.9rem);
  line-height: 1.3;
  touch-action: manipulation;
}

svg { width: 100%; height: auto; }
.range { fill: var(--sunken); stroke: transparent; stroke-width: 2; }
.playing .range { stroke: var(--foreground); }
.portrait { width: min(54px, 85%); margin-bottom: 4px; transition: scale 0.2s; }
.playing .portrait { scale: 1.2; }
small { color: var(--muted-foreground); }

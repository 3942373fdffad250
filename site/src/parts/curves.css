.staff { display: block; width: 100%; border-radius: 14px; background: var(--sunken); }
line { stroke: var(--rule); stroke-width: 1.2; }
path { fill: none; stroke: var(--tone); stroke-linecap: round; stroke-linejoin: round; }

.curve, .trace { stroke-width: var(--curve-width, 10); }
.mistaken { stroke-width: 4; stroke-dasharray: 1 9; }
.trace { stroke-dasharray: 1 2; }
.faint { opacity: 0.22; }

.glyph { width: 1.9em; flex: none; }
.glyph path { stroke-width: 20; }

@media (prefers-reduced-motion: no-preference) {
  .trace { animation: trace linear both; }
}

@keyframes trace {
  from { stroke-dashoffset: 1; }
  to { stroke-dashoffset: 0; }
}

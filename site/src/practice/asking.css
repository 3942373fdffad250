.hidden-tone {
  fill: var(--muted-foreground);
  font: 76px var(--font-heading);
  opacity: 0.35;
  text-anchor: middle;
  transition: fill 0.1s, opacity 0.1s;
}

.sounding { fill: var(--primary-text); opacity: 1; }

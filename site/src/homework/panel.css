.homework {
  display: grid;
  grid-template-columns: minmax(0, 1fr);
  align-content: start;
  gap: 6px;
  padding: 18px 20px 12px;
  font-size: 0.88rem;
  line-height: 1.4;
  overflow-wrap: anywhere;
}

.title { font: 600 1.5rem / 1.2 var(--font-heading); }
.score { color: var(--primary-text); font-weight: 600; }

/* Two words share a row if they fit, so that thirty don't push the other panels far down. */
ul { display: flex; flex-wrap: wrap; gap: 4px; margin: 2px -8px; padding: 0; list-style: none; }

/* An open word takes a row of its own, so its button stays where it was pressed. */
li { display: contents; }

.entry {
  display: flex;
  flex: 1 1 auto;
  align-items: center;
  justify-content: space-between;
  gap: 4px;
  width: auto;
  min-width: calc(50% - 2px);
  padding: 4px 6px 4px 10px;
  border-radius: 10px;
  background: var(--sunken);
  touch-action: manipulation;
}

.entry:has(.passed) { background: color-mix(in srgb, var(--right) 12%, var(--sheet)); }
.entry[aria-expanded="true"] { box-shadow: inset 0 0 0 2px var(--muted-foreground); }
.entry:focus-visible { outline-offset: -2px; }

@media (hover: hover) {
  .entry[aria-expanded="false"]:hover { box-shadow: inset 0 0 0 1px var(--muted-foreground); }
}

.assigned { font: 0.95rem / 1.4 var(--font-pinyin); }

.standing {
  --tone: var(--muted-foreground);
  display: flex;
  flex: none;
  align-items: center;
  justify-content: center;
  width: 48px;
  height: 26px;
}

.passed { color: var(--right); font-size: 1.1rem; }
.homework > button { justify-self: end; }

h2 { font-size: 1.7rem; }
.voices { display: grid; grid-template-columns: repeat(6, 1fr); gap: 3px; }
.pair { align-self: center; font: 1.25rem var(--font-heading); }

.controls { --phone-columns: 4; display: grid; gap: 8px; padding: 18px 16px; }
h3:not(:first-child) { margin-top: 12px; }
.segmented { display: flex; width: 100%; }
.segmented button { flex: 1 1 auto; padding-inline: 4px; font-size: 0.85rem; }
.examples { display: grid; justify-items: start; gap: 6px; }

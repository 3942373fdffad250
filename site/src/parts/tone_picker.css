.picker { display: grid; grid-template-columns: repeat(4, 1fr); gap: 6px; }

button {
  display: grid;
  justify-items: center;
  gap: 4px;
  padding: 12px 0 8px;
  border: 2px solid var(--rule);
  border-radius: 12px;
  background: var(--sheet);
  font-size: 1.15rem;
  touch-action: manipulation;
}

span { font-size: 0.8rem; white-space: nowrap; }
b { color: var(--tone); }

@media (hover: hover) {
  button:hover { border-color: var(--tone); }
}

button[aria-pressed="true"] {
  border-color: var(--tone);
  background: color-mix(in srgb, var(--tone) 15%, var(--sheet));
}

@media (max-width: 680px) {
  .picker { grid-template-columns: repeat(var(--phone-columns, 2), 1fr); }
  button { padding: 8px 0 5px; }
}

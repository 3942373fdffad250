.setting {
  display: grid;
  grid-template-columns: repeat(2, minmax(0, 1fr));
  align-items: start;
  gap: 16px;
}

section { display: grid; grid-template-columns: minmax(0, 1fr); gap: 12px; }
h2:not(.eyebrow) { font-size: 1.7rem; }
label { margin: 0; }
input, textarea { width: 100%; }
textarea { min-height: 11rem; line-height: 1.6; }

.problems { display: grid; gap: 4px; margin: 0; padding: 0; font-size: 0.92rem; list-style: none; }
.problems:empty { display: none; }
.problems li { margin: 0; overflow-wrap: anywhere; }

.mistake {
  padding: 6px 10px;
  border-radius: 8px;
  background: color-mix(in srgb, var(--wrong) 8%, var(--sheet));
  color: var(--wrong);
}

.preview .hint {
  flex: 0 0 100%;
  margin-top: 6px;
  padding-inline: 10px;
  border-inline-start: 3px solid var(--primary-text);
  font-size: 0.88rem;
  overflow-wrap: anywhere;
}

@media (max-width: 820px) {
  .setting { grid-template-columns: minmax(0, 1fr); }
}

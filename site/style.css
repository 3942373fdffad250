@import "stet/look";
@import "./sight.css";

@palette { color: #b8402e; gray: warm; buttons: ink }

:root {
  --radius: 12px;
  --font-size: 16px;
  --font-heading: "Iowan Old Style", Charter, Cambria, "Times New Roman", serif;
  /* These have every vowel with a tone mark, which many serif fonts lack. */
  --font-pinyin: Cambria, "Noto Serif", "DejaVu Serif", "Times New Roman", serif;
  --paper: light-dark(#f6f0e4, #191614);
  --sheet: light-dark(#fffdf9, #24201d);
  --sunken: light-dark(#f3ecdf, #2f2a26);
  --rule: light-dark(#e2d8c5, #453e38);
  --right: light-dark(#22713f, #7bd39a);
  --wrong: light-dark(#b3261e, #ff9a8f);
}

html, body { background: var(--paper); }
:where(.page) :where(h1, h2, h3, p) { margin: 0; }
:where(.page) h2 { font-family: var(--font-heading); }

/* Each tone has one color wherever it appears. None is the red or the green of a mark. */
.tone-level { --tone: light-dark(#a8620a, #f0b152); }
.tone-rising { --tone: light-dark(#087c8c, #55cbd9); }
.tone-dipping { --tone: light-dark(#5550c8, #a5a2ff); }
.tone-falling { --tone: light-dark(#b02f7c, #f58bc6); }

.sheet {
  padding: clamp(14px, 2.4vw, 24px);
  border: 1px solid var(--rule);
  border-radius: 20px;
  background: var(--sheet);
  box-shadow: 0 12px 30px -22px #4a321866;
}

.two-columns {
  display: grid;
  grid-template-columns: minmax(0, 1fr) 340px;
  align-items: start;
  gap: 16px;
}

/* All that changes when a window is too narrow for two columns. */
@media (max-width: 1040px) {
  .two-columns { grid-template-columns: minmax(0, 1fr); }
  .on-practice .stage { min-height: 0; }
  .on-practice aside { grid-template-columns: repeat(auto-fit, minmax(min(300px, 100%), 1fr)); }

  /* A toast would cover the drill, so its news is written in it instead. */
  .on-practice .toasts { display: none; }
  .on-practice .news { display: block; }

  /* Other toasts go at the top, off the next button to press, unless the notice about sound is
     there. */
  .page:not(.silent) .toasts { --toasts-inset: 8px 16px auto auto; }
}

/* A stage has the choir, a column for each syllable, a remark and a row of buttons. */
.stage { display: flex; flex-direction: column; gap: 16px; }
.syllables { display: grid; grid-template-columns: 1fr 1fr; gap: 20px; }

.syllable {
  display: grid;
  grid-template-rows: auto auto minmax(76px, 1fr);
  gap: 8px;
  min-width: 0;
}

.remark {
  flex: 1;
  min-height: 4.6rem;
  color: var(--muted-foreground);
  font-size: 0.92rem;
  text-align: center;
  align-content: center;
}

.actions { display: flex; flex-wrap: wrap; gap: 8px; }
.actions button { min-height: 46px; padding-inline: 16px; }
.actions .primary { min-width: 150px; margin-inline-start: auto; }

.syllable h3, .eyebrow {
  color: var(--muted-foreground);
  font: 600 0.74rem / 1.3 var(--font-sans);
  letter-spacing: 0.07em;
  text-transform: uppercase;
}

@media (max-width: 680px) {
  /* A heading that wrapped would put one curve below the other. */
  .syllable h3 { letter-spacing: 0.02em; }
  .actions button { flex: 1 1 auto; padding-inline: 10px; }
}

/* All four screens' tabs have to show on a phone. */
@media (max-width: 440px) {
  .page [role=tablist] { justify-content: space-between; gap: 8px; width: 100%; }
  .page [role=tab] { flex-shrink: 1; font-size: 0.85rem; white-space: normal; }
}

/* A homework's title may be one long word. */
dialog.confirm, .toast { overflow-wrap: anywhere; }

@import "stet/look";

@palette { color: #b8402e; gray: warm; buttons: ink }

:root {
  --radius: 12px;
  --font-size: 16px;
  --font-heading: "Iowan Old Style", Charter, Cambria, "Times New Roman", serif;
  --paper: light-dark(#f6f0e4, #191614);
  --sheet: light-dark(#fffdf9, #24201d);
  --sunken: light-dark(#f3ecdf, #2f2a26);
  --rule: light-dark(#e2d8c5, #453e38);
  --right: light-dark(#22713f, #7bd39a);
  --wrong: light-dark(#b3261e, #ff9a8f);
}

body { background: var(--paper); }

/* Each tone has one color wherever it appears. None is the red or the green of a mark. */
.tone-level { --tone: light-dark(#a8620a, #f0b152); }
.tone-rising { --tone: light-dark(#087c8c, #55cbd9); }
.tone-dipping { --tone: light-dark(#5550c8, #a5a2ff); }
.tone-falling { --tone: light-dark(#b02f7c, #f58bc6); }

.sheet {
  padding: clamp(14px, 2.4vw, 24px);
  border: 1px solid var(--rule);
  border-radius: 20px;
  background: var(--sheet);
  box-shadow: 0 12px 30px -22px #4a321866;
}

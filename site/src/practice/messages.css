/* This stays drawn while it's empty, for a screen reader, so it takes back the stage's gap. */
.messages { margin-top: -16px; overflow-wrap: anywhere; }
p { margin-top: 8px; padding: 6px 12px; font-size: 0.88rem; line-height: 1.35; }
.news p { border-inline-start: 3px solid var(--primary-text); padding-block: 2px; }

/* A page opens at its top, so that's where they go until there's a word. */
.at-top { order: -1; margin-block: 0 -16px; }
.at-top p { margin-block: 0 8px; }

/* Toasts have the news, until style.css puts the page in one column. */
.news { display: none; }

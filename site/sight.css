/* How much room is left around what src/sight.stet scrolls to. */

/* A part is kept clear of the window's edge, but only just if it must be seen. */
[data-sight], .actions button { scroll-margin-block: 8px; }
[data-sight=curves], [data-sight=pickers], [data-sight=score] { scroll-margin-block: 1px; }

/* An open word's button is just above it, and stays in sight to be pressed again. */
[data-sight=open_word] { scroll-margin-block: 3rem 12px; }

/* Any press may be far below the notice about sound, so that comes along and is given room. */
.no-sound { position: sticky; top: 8px; z-index: 2; }
.on-setting .no-sound { position: static; }
html:has(.no-sound) { scroll-padding-top: var(--notice-room); }
.silent .syllable .staff { max-height: calc(100dvh - var(--notice-room) - 4px); }

/* The room is the notice's height and the 8 pixels above it, rounded up. A style can't measure
   that, so it goes by how far the sentence may wrap: to four lines on a phone, two from 500
   pixels, and one from 780. Check these if the sentence in src/app.stet changes. */
html:has(.no-sound) { --notice-room: 7.75rem; }

@media (min-width: 500px) {
  html:has(.no-sound) { --notice-room: 5.25rem; }
}

@media (min-width: 780px) {
  html:has(.no-sound) { --notice-room: 3.75rem; }
}

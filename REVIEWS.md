# Reviews

## 2027-01-09, at e750422

One bug was found, and it loses no data. Everything was tried in the built page, in Chromium.

### Bug: the notice about sound appears out of sight

- **Input.** Open the page as a new student, in a browser that won't play sound. (Before the page
  loads, delete `window.AudioContext`, or make it throw.) Use a window of 1366 by 625, as on a small
  laptop, or 375 by 553, as on a small phone. Scroll just far enough to press "Start listening". Pick
  both tones, and press "Hear it again".
- **Right answer.** The student is told why they hear nothing. Rule 1 says "Whatever keeps a sound
  from playing, a notice says so", and they can't go on without the sound.
- **What it did.** Nothing in the window says that anything is wrong. It shows a voice, "Listen for how
  each syllable moves, and pick both tones", and a Check button that stays disabled. The notice is
  above the window, ending 57 pixels above it on the laptop and 289 on the phone, and pressing again
  doesn't bring it in. The same happens at 844 by 340, and with the tone buttons of Compare voices at
  375 by 553. At 1280 by 800 it's in sight, and so it is when a word is pressed in the homework's panel.

### For the owner to decide

- **A second press in the same place can hum a different word.** In the ticket's "Lesson 4", press
  lǎoshī and then nǐhǎo. As lǎoshī closes, nǐhǎo moves up by about 220 pixels. Press again without
  moving, to hear nǐhǎo in the next voice, and lǜchá is hummed and opened. It's so by mouse and by touch.
- **Homework with 不 or 一 can teach a sound that nobody says.** `不是 bùshì` is hummed as 4–4 and
  `一定 yīdìng` as 1–4, though both are said as 2–4. Rule 15 takes tones as typed, and the page's own
  list leaves such words out for this reason. But the tutor gets no hint, and 3–3 is changed for them.
- **Correcting one tone makes it other homework.** A link that differs only in `lv4cha1` for `lv4cha2`,
  or in the title "lesson 4" for "Lesson 4", replaces the homework and every word's progress. The
  student is warned first. Taking an earlier link again doesn't bring its progress back.
- **A record that can't be read vanishes without a word.** With the saved text cut short, the page
  opens as for a new student, with no homework and no notice. Rule 13 allows that.

### What else was tried

- Two runs of 360 words with 30 words of homework, by a student who in turn went by height, did well,
  guessed and took tone 3 for tone 2, and who studied words in between. A separate model of the rules
  agreed with every mark, width, length, verdict and turn of voices, with the count of passed words,
  with both tables and with the note's homework. Studying never changed the saved record.
- About 70 odd lines of pinyin, with erhua, ü, apostrophes, full-width and invisible characters, and
  markup. A pasted list of 5,000 lines is refused in under two seconds.
- Links with text added to the end, another version of the homework, replacing it and taking it
  again, Back, and dropping it while a second tab has a word open.
- Double clicks and taps on the drill's main buttons, "Take it", "Drop homework" and "Start over", in
  four sizes of window. Typing, taking back and retyping an answer.
- Sound that starts late or times out, with a change of screen or another press meanwhile. Storage
  that's full or blocked, which gets a notice.

No other browser, Chinese font or screen reader was tried, and nobody listened to the sound.

# Reviews

## 2027-01-09, at e750422

One bug was found, and it loses no data. Everything was tried in the built page, in Chromium.

### Bug: the notice about sound appears out of sight

- **Input.** Open the page as a new student, in a browser that won't play sound. (Before the page
  loads, delete `window.AudioContext`, or make it throw.) Use a window of 1366 by 625, as on a small
  laptop, or 375 by 553, as on a small phone. Scroll just far enough to press "Start listening". Pick
  both tones, and press "Hear it again".
- **Right answer.** The student is told why they hear nothing. Rule 1 says "Whatever keeps a sound
  from playing, a notice says so", and they can't go on without the sound.
- **What it did.** Nothing in the window says that anything is wrong. It shows a voice, "Listen for how
  each syllable moves, and pick both tones", and a Check button that stays disabled. The notice is
  above the window, ending 57 pixels above it on the laptop and 289 on the phone, and pressing again
  doesn't bring it in. The same happens at 844 by 340, and with the tone buttons of Compare voices at
  375 by 553. At 1280 by 800 it's in sight, and so it is when a word is pressed in the homework's panel.

### For the owner to decide

- **A second press in the same place can hum a different word.** In the ticket's "Lesson 4", press
  lǎoshī and then nǐhǎo. As lǎoshī closes, nǐhǎo moves up by about 220 pixels. Press again without
  moving, to hear nǐhǎo in the next voice, and lǜchá is hummed and opened. It's so by mouse and by touch.
- **Homework with 不 or 一 can teach a sound that nobody says.** `不是 bùshì` is hummed as 4–4 and
  `一定 yīdìng` as 1–4, though both are said as 2–4. Rule 15 takes tones as typed, and the page's own
  list leaves such words out for this reason. But the tutor gets no hint, and 3–3 is changed for them.
- **Correcting one tone makes it other homework.** A link that differs only in `lv4cha1` for `lv4cha2`,
  or in the title "lesson 4" for "Lesson 4", replaces the homework and every word's progress. The
  student is warned first. Taking an earlier link again doesn't bring its progress back.
- **A record that can't be read vanishes without a word.** With the saved text cut short, the page
  opens as for a new student, with no homework and no notice. Rule 13 allows that.

### What else was tried

- Two runs of 360 words with 30 words of homework, by a student who in turn went by height, did well,
  guessed and took tone 3 for tone 2, and who studied words in between. A separate model of the rules
  agreed with every mark, width, length, verdict and turn of voices, with the count of passed words,
  with both tables and with the note's homework. Studying never changed the saved record.
- About 70 odd lines of pinyin, with erhua, ü, apostrophes, full-width and invisible characters, and
  markup. A pasted list of 5,000 lines is refused in under two seconds.
- Links with text added to the end, another version of the homework, replacing it and taking it
  again, Back, and dropping it while a second tab has a word open.
- Double clicks and taps on the drill's main buttons, "Take it", "Drop homework" and "Start over", in
  four sizes of window. Typing, taking back and retyping an answer.
- Sound that starts late or times out, with a change of screen or another press meanwhile. Storage
  that's full or blocked, which gets a notice.

No other browser, Chinese font or screen reader was tried, and nobody listened to the sound.

## 2027-01-09, a second review, at 497296b

This looked where the first didn't, and found two more bugs. The code hasn't changed since, so the first
review's bug is still open. Everything was tried in the built page, in Chromium.

### Bug 1: a line with several words is accepted, and all but the last are lost

- **Input.** In Set homework, type any title and these three lines, which have seven words:

      老师 lǎoshī，学生 xuéshēng
      手机 shǒujī/电话 diànhuà
      米饭 mǐfàn、面包 miànbāo、鸡蛋 jīdàn

- **Right answer.** Each line is reported by its number, and there's no link. Rule 16 says so of a line
  that's unreadable or isn't two syllables, and `老师 lǎoshī 学生 xuéshēng` is refused.
- **What it did.** It reports nothing, and gives a link to three words: xuéshēng, diànhuà and jīdàn. The
  other four are missing from the student's homework. With a Chinese font, the preview shows all seven
  as they were typed, so the only signs are "3 words" and the tones at the right. The student who
  presses xuéshēng sees "老师 lǎoshī，学生 xuéshēng", and hears just 2–1. `老师lǎoshī 学生xuéshēng` and
  `老师lao3shi1、学生xue2sheng1、中国zhong1guo2` are also taken as their last word.

### Bug 2: on a small phone, the drill scrolls its own curves out of sight

- **Input.** As a new student, in a touch window of 340 by 640, which is the ticket's phone, tap "Start
  listening". Tap a tone for each syllable, and then Check. Don't scroll.
- **Right answer.** The curves are in sight as the word is hummed again. SPEC.md has the student pick
  both tones and then see the curves, and the window has room for them, the marks and the buttons.
- **What it did.** At the second pick, the page jumps down by 351 pixels. After Check, 2 of the curves'
  85 pixels are in the window, whose bottom third shows the next panel. It stays so for all ten words,
  unless the student scrolls back, and the round's score is then above the window too. There, a message
  such as "Level and falling are getting mixed up" lies over the next word's buttons for tones 1 and 2.
  It stays for five seconds, and a tap on them meanwhile picks nothing.

  The curves are wholly out of sight at 320 by 568, and about half or more at 360 by 600 and 375 by 629,
  where the jump comes with "Start listening". They stay in sight at 360 by 640, 390 by 664 and 1366 by 625.

### For the owner to decide

- **A missing apostrophe shows the student syllables that aren't the word's.** `wǎnān` is read as wǎ and
  nān, and `tiāné` as tiā and né, with no warning. Rule 15 says so, and the tones are right.
- **Pinyin that looks right can be refused with no clue why.** `lăoshī`, with a rounded mark, gets "can't
  be read. Write it like 老师 lǎoshī". So does the textbook letter ɑ, and `老师(老師) lǎoshī`.
- **Enter doesn't always check.** Type both tones, look at Your ear and come back, and it does nothing.
  After a word is pressed in the panel, it hums that word again. The hint still says that it goes on.
- **In a dark high-contrast theme,** a picked tone's name is black on dark, and the round's pills vanish.
- **Start over can erase homework without naming it,** if another tab takes some while it's asking.

### What else was tried

- A stand-in Chinese font, made of boxes. The page finds it and shows the characters.
- Typing with an input method, undo, the number pad, Caps Lock, and keys behind a dialog.
- Links with a query, index.html, a folder or an escaped `=`, and the page over plain HTTP.
- A tab that's frozen, or left and reached by Back, while another answers and replaces the homework.
  Storage that fills in mid-round and is then freed, which loses nothing. If two tabs press Check in the
  same millisecond, one answer is lost, but no person could do that.
- The sound of every tone in every voice, rendered at Widest. Nothing clips, and within a voice the four
  tones are equally loud to a third of a decibel.
- About 4,000 random presses, keys, links and reloads in two tabs. Nothing panicked, no word showed
  before Check, and only Check, "Take it", "Drop it" and "Erase" changed the record.

No real phone, other browser, real Chinese font or screen reader was tried, and nobody listened.

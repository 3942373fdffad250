# Mandarin Tone Ear

A listening drill for Mandarin's four tones. Six voices, from a bear to a chick, hum two-syllable
words as pitch glides. You pick both tones, and then see the curves. The drill learns whether you
follow the pitch's shape or merely its height, and changes what it plays to suit.

- **Practice** has rounds of ten words. Click the tones, or type 1 to 4 and press Enter. R replays.
  After a slip, you can hear your own answer, or the same word in a distant voice.
- **Compare voices** plays and draws any pair of tones in all six voices.
- **Your ear** shows confusions by position and by neighboring tone, over the last 300 words, and
  copies a note for your tutor.
- **Set homework** turns a tutor's list of words into a link. A student who takes it meets those
  words in their ordinary rounds, and their note says how each one went. They can press any of the
  words, in the panel beside the drill, to hear it and see its meaning and curves.

There's no server, and a student's record stays in their browser. The page is written in Stet, whose
pages are experimental, and it has only been tried in Chromium. It needs Node 22.15 or later to build.

    stet run --watch                    # serves it at http://127.0.0.1:8080
    stet prove --thorough               # proves the claims
    stet test --thorough --scripts      # runs the tests, some of them in Chromium
    stet release                        # writes the site to site/dist

## Decisions

The brief and the tickets left these open, and the owner has settled them.

- **3–3 is a right answer to a word that's written 2–3.** The two sound the same, and marks go by
  ear. And since syllables are marked separately, a first pick of 3 is right there whatever the
  second pick is.
- **Rising against dipping starts exaggerated** for everyone. The other five contrasts are
  exaggerated when they're mixed up.
- **The drill's third tone is a full dip,** even before another tone, because the short form of
  speech differs from a fourth tone largely by height. There's no neutral tone.
- **A guesser stays on alternating voices,** once they've been said to go by height. Those are good
  practice anyway.
- **A word need only have begun** before it's checked.
- **The summary replays at the current widths,** and not at those that a word was heard at.
- **A word that's dropped by a reload doesn't count,** so the next word can have its voice.
- **A hand-edited record of the right form is believed.**
- **Syllables count in turn** in rule 7, even where a word narrows a contrast and then mixes it up.
- **The remark "Chick hums everything high…" is advice on one word,** so it appears whatever the
  verdict.
- **A link with the same title and words, but other characters, meanings, capitals or order,** is
  another version of the same homework. The page asks first, and taking it keeps the progress.
- **A homework word that comes from the page's own list is labeled,** and shown as the tutor wrote it,
  since it's the same word and the answer counts.
- **Spelling is taken as typed,** even for a syllable that Mandarin doesn't have. Any consonants around
  one run of vowels will do.
- **Another version of the same homework doesn't close the open word,** since it doesn't replace the
  homework. The word stays open, as the tutor has now written it.
- **A word can be studied while the drill is waiting for an answer.** The drill's word stays sealed and
  keeps its picks, and the open word gives no sign of whether it's the same one.
- **`老师，学生 xuéshēng` is one word,** with all of `老师，学生` as its characters, since nothing tells it
  from `老师/老師 lǎoshī`. So is `啊a，米饭 mǐfàn`, whose one letter has no tone.
- **`1.不是 bùshì` gets a hint.** A number or punctuation before the characters is passed over.
- **After a look at another screen, Enter doesn't repeat a "Hear" button or a panel's word,** since that
  button no longer shows the focus. It goes on, as the hint says.

## The rules

1. The curves and the word stay hidden until both tones are picked and checked. A word that couldn't
   be played can't be answered. Whatever keeps a sound from playing, a notice says so, and the next
   press tries afresh.
2. Two third tones are played as a second and a third, and both readings are accepted. Such a word
   is counted as 2–3 in the tables.
3. Each syllable is marked separately.
4. The voice changes with every word.
5. A student goes by height if their slips lean toward the voice: a higher tone picked in a high
   voice, or a lower one in a low voice. Over the last 20 words, that takes at least five such slips,
   in a fifth of the low and high voices' syllables, and four times as many as lean the other way.
   At least three of them must also be left once those of the contrast with the most are set aside
   (just one contrast, in a tie). A contrast covers both directions and both positions. Otherwise a
   student is following the shape if they get three quarters right at each end, and still finding
   the shapes if they don't. Nobody is judged unless those 20 words have three in low voices and three
   in high ones.

   Twenty words can't always settle this. Someone who uses height for one contrast only isn't
   reported, and a guesser sometimes is. Your ear and the tutor's note say that the verdict is from
   the last 20 words, or give the real number if there are fewer.
6. Low and high voices alternate once a student goes by height, until they follow the shape.
7. A contrast is troublesome if it's mixed up twice with fewer than six right answers on its tones in
   between. It goes from natural to the widest of four widths, or back a step if it was narrowing.
   Every right answer counts toward the six, even one that rule 8 leaves out. A word's syllables
   count in turn, and a contrast that was exaggerated when the word began is still narrowing.
8. A contrast narrows one step when each of its two tones has been named correctly in two different
   kinds of voice: low (Bear, Ox), middle (Panda, Fox) or high (Rabbit, Chick). The kinds needn't be
   the same for both tones. A mix-up or a change of width starts that count again. A syllable that has
   two right answers doesn't count, and nor does one that was played wider than the contrast's own
   width.

   In the Contrasts panel, a tone's two seats show the earliest voice of each of its first two kinds,
   and a screen reader hears just those. Two saved voices of one kind count as one.
9. A tone is played as wide as the widest of its three contrasts. Exaggeration stretches its
   movement, and leaves its average height alone. All four tones have the same length and volume
   envelope, and they slow down together.
10. A pair comes up more often if its tones are exaggerated, or were missed beside each other.
11. A student who follows the shape is told "You know the tones", unless one contrast has been mixed
    up three or more times in the last 20 words, in any voices. Then the sentence names the contrast
    with the most, or in a tie the first in the Contrasts panel. Each syllable can be a mix-up.
12. A percentage is rounded to the nearest, but never to 100% if one was missed, or to 0% if one was
    right.
13. A record that can't be read is set aside, and the drill starts afresh. Start over, once it's
    agreed to, erases the record, with its homework, and every copy that was set aside.

### Homework

14. Homework has a title and 1 to 30 words, typed one to a line, as in `老师 lǎoshī = teacher`. The
    characters and the meaning are optional, and the meaning is all that follows the first `=`. A
    title or a meaning has at most 60 characters, as a reader would count them, without the spaces at
    its ends. Blank lines are skipped, but keep their numbers. The characters run to the last Chinese
    one, and may hold one Latin letter with no tone mark or number, as in `T恤`, and no more. A link or
    a record isn't held to that, since earlier ones have more.
15. A word is two syllables, each with one tone, as a mark or a number from 1 to 4. `v` means `ü`.
    Syllables are parted by a space, an apostrophe or a tone number, or else the second begins with a
    consonant. A syllable with no tone, or with 5 or 0, is neutral. Tones and spelling are taken as
    typed. Written as one word, it has an apostrophe if the second syllable begins with a vowel. Two
    words are the same if their syllables and tones are, ignoring capitals.
16. A line that's unreadable, isn't two syllables, has a neutral tone, repeats an earlier word or has
    too long a meaning is reported by its number, with the reason. So is one with more letters among
    its characters than rule 14 allows, which is told to put one word on each line. There's a link only
    when nothing is wrong. Setting homework saves nothing, so what's typed lasts until a reload.
17. A link gives exactly the tutor's homework or none, and changes nothing until the student agrees.
    It shows the title and the words, and warns if they'd replace other homework. Taking it keeps the
    answers and widths, drops any unanswered word, and starts the homework from nothing. A link to
    the current homework just goes on with it, and one to another version of it keeps the progress. A
    damaged link says so. Once a link has been dealt with, it leaves the address bar.
18. The chance of dealing from the homework is a tenth for each word not yet passed, up to a half,
    and those words are equally likely. Otherwise rule 10 applies. Rules 1 to 9 treat a homework word
    like any other, and nothing shows that it's homework until it's checked. Then it has the tutor's
    characters and meaning, and a label.
19. A word is passed once it's been wholly right in two kinds of voice, with no miss of it in between.
    Passing is permanent. Every answer to the same word counts, even if it was dealt from the page's
    own list, but only from when the homework was taken. A word's first seat shows the earliest voice
    since its last miss. The page announces when the last word is passed.
20. Homework and its progress outlast reloads and the 300-word limit. "Drop homework" asks first,
    keeps the answers and widths, and drops any unanswered word, whether it's homework or not.
21. While there's homework, the tutor's note ends with its title, how many words are passed, and how
    many have been answered since it was taken. Then comes each word in the tutor's order, with its
    dictionary tones and how often it was wholly right. With homework, the note and Start over are
    there even before the first answer.

### Studying a word

22. Each word in the homework's panel, passed or not, is a button that hums it and opens it there. An
    open word shows the tutor's characters and meaning, its tones, and the curves of both syllables as
    they're hummed. A 3–3 word says "3–3, hummed as 2–3". It fits a phone, and comes into sight when
    it's pressed. If the sound fails it still opens, and the notice stays in sight with it.
23. A word is hummed and drawn at the student's current widths, with the same pitches and length as
    the drill would give it in that voice. Every press, on any word, takes the next voice of Fox, Bear,
    Rabbit, Ox, Chick and Panda, and around again, starting with Fox after a reload. It cuts off
    whatever was playing, or was waiting to.
24. One word is open at a time, and pressing it again hums it again. It stays open, even across
    screens, until "Close", another word or a reload, or until the homework is dropped or replaced.
    "Close" stops no sound.
25. An open word's curves are traced only when it's hummed from the panel, and never by the drill's
    word, which would break rules 1 and 18. Nor does it trace the drill's curves, or count as hearing
    the drill's word.
26. Studying a word never changes the student's record or their homework's progress.

### What's in sight, and Enter

27. After Check, both curves are wholly in sight, in any window from 320 pixels wide that's tall enough
    for them. Then come the marks, the button that goes on, any news and the remark, as far as there's
    room. On a phone the remark is below the buttons, for that reason. A new word brings its tone
    buttons into sight and then Check, and a finished round its score and then the button that goes on.
    The page scrolls no further than it must, and never away from what a press has just shown.
28. No message covers the drill's curves, marks or buttons. In one column, no toast shows on Practice,
    and the news stays in the drill until the student goes on. In two, it's in toasts beside the drill.
    The drill also says that the record couldn't be saved, until a save works. Its messages are below its
    buttons, or at its top before a word is dealt.
29. After every press whose sound fails, the notice is wholly in sight. It stays at the top of the window
    until a sound plays, except on Set homework. What the press showed is brought into sight below it:
    the drill's word as in rule 27, an open word, or else the button itself. The drill's curves shrink if
    that's what it takes to show both. If the student scrolls by hand, the page passes under the notice.
30. Enter presses the button that has the focus. On Practice, if that's none or the Practice tab, as after
    a look at another screen, it does what the drill had made ready. It checks a word that can be checked,
    replays one that can't, and goes on from the marks or the score. Before a word is dealt it does nothing.

### Hints for the tutor

31. Tones are taken as typed, but the preview has a hint beside a word in just these cases:
    - Its characters begin with 不, and its pinyin is bù before a fourth tone. The hint suggests bú.
    - They begin with 一, and its first syllable is yī. The hint suggests yí before a fourth tone and yì
      before the others, and says that yī is right in numbers and dates.

    So a line without characters gets no hint. A hint gives the whole word as it would be typed. It isn't
    a problem, so there's still a link, and the student never sees it.

## What's proved

What's listed here holds for every input, and goes by the rules' numbers. The proofs are about the
rules, and about which parts of the page may use them. The second kind rests on Stet's experimental
model of a page. Four things are only tested, whichever rule they belong to:

- **What's on the screen.** No proof says what the page shows, or how it's worded.
- **What each button and key does.** That covers whether it does its job at all, whether it does
  anything more, and whether it uses the right word and the student's own record.
- **The pitches that are heard.** The proofs say which tones a word has, in which voice, how wide and
  for how long. Turning those into sound is only tested.
- **What counts as the same.** That covers reading pinyin, which words are the same, and whether a link
  is another version of the current homework. The proofs take those answers as given.

Nothing is proved of rules 10, 15, 22, 24 and 27 to 30.

### The drill

- **Rule 1.** The screen can't get at a word until it's checked. Before that it's told only the voice,
  and which syllable is sounding. A word can be checked just when it's been heard and both tones are
  picked. "Heard" means that the browser said that this very sound had begun. Only a checked word
  counts as an answer, with its picks and the voice and widths that it was played in. It's only tested
  that a word counts just once, and that playing it doesn't give it away, as by tracing another curve.
- **Rule 2.** A 3–3 word is given the tones 2–3, and every other word its own. A pick is right just
  when the word would sound the same with that tone in that place. So neither the played tone nor the
  dictionary's ever loses a mark, and words that sound the same are marked the same. Adding up the
  tables is only tested.
- **Rule 3.** Changing one syllable's pick never changes the other's mark.
- **Rule 4.** A new word's voice is never that of the last word answered.
- **Rule 5.** The verdict is exactly the one that the rule gives. Say that a student's last 20 words
  have three in low voices and three in high ones. Then, going by those 20 words:
  - One who takes every low voice for tone 3 and every high one for tone 1 is "going by height", once
    that has cost them four rises or falls at each end. How soon that happens, and finding subtler ways
    of going by height, are only tested.
  - One with no slips in the low and high voices is "following the shape".
  - One whose slips all lie in one contrast is never "going by height".
- **Rule 6.** "Going by height" starts the alternating, and only "following the shape" stops it. While
  it lasts, each voice is low or high, and never the same kind as the last.
- **Rule 7.** A mix-up sets a contrast back just when fewer than six right answers on its tones have
  come since the one before, and by just as much as the rule says. Nothing else widens a contrast, and
  a student's first mix-up of it never does. A word costs an exaggerated contrast at most a step for
  each mix-up of it. Only rising against dipping starts exaggerated.
- **Rule 8.** An exaggerated contrast narrows just when each of its tones has been right in two kinds of
  voice, counting only the answers that the rule allows. It narrows by one step. From a fresh count, no
  run of words in one kind of voice narrows it, however long. Which voices get the seats is only tested.
- **Rule 9.** A tone is dealt exactly as wide as the widest of its contrasts. A syllable's length
  doesn't depend on its tone. Each tone is drawn through five points, which keep its shape at every
  width. Each wider width stretches their movement further. No width shifts their average over time by
  as much as a fiftieth of a semitone. That this is true of the whole curve is only tested.
- **Rule 11.** A student is never told "You know the tones" while their last 20 words have three
  mix-ups of one contrast. Otherwise, one who follows the shape always is. The contrast that's picked to
  be named instead has the most mix-ups, and is the first in a tie.
- **Rule 12.** A score is 100% just when none was missed, and 0% just when none was right. Otherwise
  it's the nearest from 1% to 99%.

### Homework

- **Rule 14.** The limits on sizes, and that no word is repeated, are checked whenever homework is made,
  read from a link or loaded.
- **Rule 16.** What's typed gives homework just when no problem is reported, and then no line that was
  found is left out. Finding the lines and their problems, such as a second word, is only tested.
- **Rule 17.** The part of a link after its # reads back as exactly the homework that it was made from.
  Cut short anywhere, it gives no homework, and it's called damaged if any of the homework is left.
  Catching other damage is only tested. Homework can be taken only from the dialog that asks. The
  student gets just that homework, and keeps their answers and widths. If it counts as another version
  of their homework, each word keeps its progress. Otherwise it starts from nothing.
- **Rule 18.** A word that's dealt is one of the page's own, or homework that isn't passed yet. Rule 1
  hides both alike. The chances, and that homework is dealt at all, are only tested.
- **Rule 19.** A word is passed just when it's been wholly right in two kinds of voice, with no miss in
  between. It then stays passed. An answer is wholly right if it would sound the same as the word. Only
  a checked answer counts, and it counts for the word that was heard and no other.
- **Rule 20.** Dropping homework keeps the answers and widths. The 300-word limit never touches
  homework. That it outlasts a reload is only tested.
- **Rule 21.** A word's two figures are the number of answers counted for it, and how many of those
  were wholly right.

### Studying a word

- **Rule 23.** A studied word has exactly the sound that it has when it's dealt to that student in that
  voice. The voices come in the rule's order, from Fox and around again. That a press plays this sound,
  moves on one voice and cuts off what was playing is only tested.
- **Rule 25.** The drill never plays its word as if it came from the panel, and a sound from the panel
  never counts as hearing the drill's word. That neither traces the other's curves is only tested.
- **Rule 26.** Neither pressing a word nor closing it ever tries to save the record, which holds the
  homework's progress too.

### Hints for the tutor

- **Rule 31.** A suggested word has a first tone that's heard differently, and the same second syllable.
  Only the tutor's screen can ask for a hint. Which words get one, and how it's spelled, are only tested.

### The saved record

- Nothing saves the record but checking an answer, taking or dropping homework, and Start over. So
  setting homework never does.
- Recording an answer adds that one word, and drops none but the oldest of 300.
- **Rules 13 and 20.** Start over and "Drop homework" act only after the student has said yes to a
  question. That it's the question about that very thing, and what Start over erases, are only tested.

## What's only tested

- Made-up students who go by shape, go by height, guess or swap the two tones of one contrast are run
  through the drill, 50 of each. Those who go by height are all found within two rounds. The
  thresholds in rules 5 to 7 are a judgment that suits them, and haven't been tried on real learners.
- Rule 10 is tested by weights that were worked out by hand, and by counting the pairs that are dealt.
- For every slip that can be made, the buttons on Your ear draw the tones that they hum.
- Page tests listen to the pitches that are sent to the loudspeaker, answer as a student would, and
  read back the marks, curves, scores, tables and the tutor's note. They also cover held keys, double
  clicks, reloads, two tabs, failed sound, bad storage and narrow windows.
- After Start over, a test lists what's left in the browser, having saved records that were cut
  short, unreadable or from a later version, with storage full and not.
- Homework's chances are tested by counting 2,000 deals. Page tests set it, take it, answer it, drop it
  and read back its panel and its note, also while another tab changes it. One compares the whole
  screen before Check, for words that are homework and words that aren't.
- Page tests study words by mouse, touch and keys, and read back the voices, the curves and when each
  is traced. One leaves a word open while the drill plays a word with the same tones and one with
  others, and looks for any difference. In Chromium, they measure that a pressed word is in sight in
  windows from 340 pixels wide. test/homework.mjs studies all thirty words in the built page.
- In Chromium, rounds are answered by touch on four small phones, and by keys in eleven windows from 320
  by 110 to 1366 by 625, with a long homework word and each kind of message. They measure what's in sight
  and what's covered. So do tests that fail each kind of button's sound, at once and late. No real
  phone has been tried.
- Lines of several words are drawn at random, with each way of typing and parting them. Enter is tried
  at each point of the drill, after each way of coming back, and compared with not having left.
- Every character of a link is changed, lost and added to in turn. A link that the first version made
  is kept in a test, and test/homework.mjs sends the largest homework through the built page. That link
  has about 8,200 characters, and one of ten ordinary words has about 450. No chat app has been tried.
- test/no_sound.mjs has Chromium throw at each call of Web Audio that makes a word, and under each
  kind of button that plays. It looks for the notice, for silence, and for a fresh try.
- test/sound.mjs records the built page in Chromium, and measures the pitch of each voice. The
  synthesizer isn't told the tones, and has one volume envelope, of which only the peak and the gap
  between syllables are measured. Nobody has yet judged the sound by ear.
- Chinese characters are left out on a device with no font for them. Both cases are tested with a
  fake, but the characters haven't been seen in a real font.

## The code

In site/src, rules/ has no vars or views. sound/ has the synthesizer, practice/, compare/ and
progress/ are the student's three screens, and coach/ has the panels beside the drill. homework/ has
the tutor's screen, a link's dialog, and the homework's panel with its open word. parts/ has what
they all share.

The page uses Stet's look, icons, tabs, dialog, toasts, shortcuts and extra/data_table. In one column
the drill's news isn't in toasts, since they float, and there they'd cover the drill. It leaves out
tooltips, since a phone can't hover, and the shortcuts' palette and help sheet, since its few keys fit
on one line under the drill. Homework's words are plain lists and not data tables, since they have no
columns to sort and stay in the tutor's order. An open word isn't a dialog or a `<details>`, since it
stays open beside the drill, and a second press hums it again and doesn't close it.

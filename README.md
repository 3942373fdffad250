# Mandarin Tone Ear

This page helps a student learn to hear Mandarin's four tones between lessons. Six voices hum
two-syllable words, and the student picks both tones and then sees the curves. The page learns whether
they follow the pitch's shape or merely its height, and changes what it plays to suit. There's no
server, and a student's record stays in their browser.

- **Practice** is the drill, in rounds of ten words. Click the tones, or type 1 to 4 and press Enter.
  R replays. After a slip, you can hear your own answer, or the same word in a distant voice.
- **Compare voices** plays and draws any pair of tones in all six voices.
- **Your ear** shows the confusions in your last 300 words, by position and by neighboring tone, and
  copies a note for your tutor.
- **Set homework** turns a tutor's list of words into a link.

## Running it

The page is written in Stet, whose pages are experimental. It needs Node 22.15 or later to build.

    stet run --watch                    # serves it at http://127.0.0.1:8080
    stet prove --thorough               # proves the claims
    stet test --thorough --scripts      # runs the tests, some of them in Chromium
    stet release                        # writes the site to site/dist

## An example

As the tutor, open **Set homework**, type the title `Lesson 4`, and type these words:

    老师 lǎoshī = teacher
    ni3 hao3 = hello
    lv4cha2

The preview reads them as lǎo shī 3–1, nǐ hǎo 3–3 and lǜ chá 4–2. **Copy the link** gives this:

    http://127.0.0.1:8080/#homework=gmwtPfZITGVzc29uIDSjBf8JjBDoRSV_wJCCJX_AkMBEfMAdzEbogIHluIhHdGVhY2hlckRzaMSrRGzHjm-CJX_AkMAdzMAdzEBFaGVsbG9EaMeOb0Nux5CCJX_AkMBoTsDKP0BARGNow6FDbMec.abc1b1a5

As a new student, open the link in a private window, and press **Take it** and then **Start listening**.
Words are dealt at random, so say that the first is lǎoshī, which dips and then stays level. Pick 3 and
1, and press **Check**. Both syllables are marked right, and the word is labeled "Homework". Now open
**Your ear**, and press **Copy a note for your tutor**:

    Mandarin Tone Ear: my last 1 word
    Shape or height, in my last 1 word: Too early to tell
    First syllable: 1 of 1 right
    Second syllable: 1 of 1 right
    Still exaggerated: Rising and dipping (Widest)
    Homework "Lesson 4": 0 of 3 passed, in 1 word since I took it
    lǎoshī 3–1: not yet, right 1 of 1
    nǐhǎo 3–3: not yet, right 0 of 0
    lǜchá 4–2: not yet, right 0 of 0

If you get a different word right, only the figures in the last three lines differ.

## Terms

- The **tones** are 1 (level), 2 (rising), 3 (dipping) and 4 (falling). "3–1" gives a word's two tones.
- There are three **kinds of voice**: low (Bear, Ox), middle (Panda, Fox) and high (Rabbit, Chick).
- A **slip** is a wrong pick for one syllable.
- A **contrast** is two tones that have to be told apart, so there are six. A **mix-up** of a contrast
  is a slip that takes either of its tones for the other, in either syllable.
- A contrast's **width** is how far its tones are exaggerated: Natural, Near natural, Wide or Widest.
- A **seat** is a place in a panel that shows a voice in which something has been got right.

## The rules

What follows *Proved* holds for every input. The rest of each rule is only tested, and so are these
four things, whichever rule they belong to:

- No proof says what the screen shows, or how it's worded.
- None says that a button or a key does its job, does nothing more, or uses the right word and record.
- The proofs give a word's tones, voice, widths and length, but don't turn them into sound.
- They take as given how pinyin is read, and which words or versions of homework are the same.

Proofs about which parts of the page may do something rest on Stet's experimental model of a page.

### The drill

1. **A word stays hidden until it's checked.** So do its curves, and whether it's homework. It can be
   checked once both tones are picked and it has begun to play.

   *Proved:* Until then the screen is told only the voice, and which syllable is sounding. A word can
   be checked just when both tones are picked and the browser has said that this very sound began.
   Only a checked word counts, with its picks, voice and widths. It's only tested that it counts once,
   and that playing it doesn't give it away.

2. **Each syllable is marked separately, and by ear.** A 3–3 word is played as 2–3, and counted as 2–3
   in the tables. So in a 2–3 or a 3–3 word, a first pick of 2 or 3 is right, whatever the second is.

   *Proved:* Only 3–3 has its tones changed. A pick is right just when the word would sound the same
   with that tone in that place, and it never changes the other syllable's mark.

3. **A tone is played as wide as the widest of its three contrasts.** That stretches its movement, and
   leaves its average height alone. All four tones have the same length and volume envelope, and they
   slow down together. A round's summary replays its words at the current widths. The third tone is
   always a full dip, since speech's short form differs from a fall largely by height. There's no
   neutral tone.

   *Proved:* A tone is dealt at exactly that width, and a syllable's length doesn't depend on its tone.
   The five points that a curve goes through keep its shape, stretch further at each width, and shift
   its average by less than a fiftieth of a semitone. The curve between them is only tested.

4. **The voice changes with every word.** A word that's dropped by a reload doesn't count, so the next
   may have its voice. Once a student goes by height, low and high voices alternate until they follow
   the shape. A guesser may stay on them, which is good practice anyway.

   *Proved:* A new word never has the last answered word's voice. Alternating starts and stops just as
   described, and while it lasts each voice is low or high, and not of the last one's kind.

5. **The verdict is from the last 20 words,** and there's none unless three were in low voices and
   three in high ones. A slip *leans toward the voice* if it picks a higher tone in a high voice, or a
   lower one in a low voice. A student is **going by height** if all of these hold:
   - At least five slips lean that way, in at least a fifth of the low and high voices' syllables.
   - They're at least four times as many as lean the other way.
   - Three or more are left without the contrast that has the most. In a tie, just one is set aside.

   Otherwise they're **following the shape** if they get three quarters right at each end, and **still
   finding the shapes** if they don't. Your ear and the note say how many words the verdict is from.
   Twenty can't always settle it: using height for just one contrast isn't reported, and guessing
   sometimes is. The remark "Chick hums everything high…" is about one word, so it ignores the verdict.

   *Proved:* The verdict is exactly this. If those 20 words have enough at each end, a student with no
   slips there follows the shape, and one whose slips all lie in one contrast never goes by height. One
   who takes every low voice for tone 3 and every high one for tone 1 does, once that has cost them four
   rises or falls at each end. How soon that happens, and finding subtler cases, are only tested.

6. **A student who follows the shape is told "You know the tones",** unless their last 20 words have
   three or more mix-ups of one contrast, in any voices. Then the sentence names the contrast with the
   most, or in a tie the first in the Contrasts panel.

   *Proved:* Nobody with three such mix-ups is told it, and any other student who follows the shape is.
   The contrast that's picked to be named is the one described.

7. **A contrast widens if it's mixed up twice** with fewer than six right answers on its tones in
   between, counting even those that rule 8 leaves out. It goes from Natural to Widest, or back one step
   if it was exaggerated when the word began. A word's syllables count in turn, even if the first narrows
   a contrast and the second mixes it up. Rising against dipping starts at Widest, and the rest at Natural.

   *Proved:* Contrasts start and widen just so, and in no other way. A first mix-up never widens one,
   and a word costs an exaggerated one at most a step for each mix-up.

8. **A contrast narrows one step** when each of its tones has been right in two kinds of voice, which
   needn't be the same for both. A mix-up or a change of width starts the count again. A syllable doesn't
   count if it has two right answers, or was played wider than the contrast's own width. A tone's seats
   show the earliest voice of each of its first two kinds, and a screen reader hears just those. Two
   saved voices of one kind count as one.

   *Proved:* An exaggerated contrast narrows just then, and by one step. From a fresh count, no run of
   words in one kind of voice narrows it. Which voices get the seats is only tested.

9. **Words are dealt at random.** The chance of homework is a tenth for each word not yet passed, up to
   a half, and those words are equally likely. Otherwise the word is one of the page's own, and a pair of
   tones comes up more often if they're exaggerated, or were missed beside each other. The rules above
   treat both alike. Once it's checked, a word that's in the homework has a label and the tutor's
   characters and meaning, wherever it was dealt from.

   *Proved:* A dealt word is one of the page's own, or homework that isn't passed yet.

10. **A percentage is rounded to the nearest,** but never to 100% if one was missed, or to 0% if one was
    right.

    *Proved:* Every score is rounded so.

11. **The record is saved in the browser.** It has the last 300 words, the widths, and any homework with
    its progress, which outlasts those 300. Only checking an answer, taking or dropping homework and
    Start over save it. A record that can't be read is set aside, and the drill starts afresh, but a
    hand-edited one of the right form is believed. Start over asks first, and then erases the record,
    its homework and every copy that was set aside.

    *Proved:* Nothing else saves it, so setting homework and studying a word never do. An answer adds one
    word, and drops none but the oldest of 300, and that limit never touches homework. Start over acts
    only after a yes. That the question was about erasing, and what's erased, are only tested.

### Homework

12. **Homework has a title and 1 to 30 words,** one to a line, as in `老师 lǎoshī = teacher`. The
    characters and the meaning are optional. The meaning is all that follows the first `=`. A title or
    a meaning has at most 60 characters, as a reader would count them, without the spaces at its ends.

    The characters run to the last Chinese one. They may hold one Latin letter with no tone mark or
    number, as in `T恤`. A line with more is told to put one word on each line, though an earlier link or
    record with more still opens. `老师，学生 xuéshēng` is taken as one word, since nothing tells it from
    `老师/老師 lǎoshī`, and so is `啊a，米饭 mǐfàn`.

    A line is also reported if it's unreadable, isn't two syllables, has a neutral tone, repeats a word
    or has too long a meaning. Each report has the reason and the line's number. Blank lines are skipped,
    but keep their numbers. There's a link only when nothing is wrong. What's typed lasts until a reload.

    *Proved:* There's homework just when no problem is reported, and then no line that was found is left
    out. Finding the lines and their problems is only tested. The sizes, and that no word is repeated,
    are checked whenever homework is made, read from a link or loaded.

13. **Pinyin is taken as typed.** Each syllable has one tone, as a mark or a number from 1 to 4, and is
    neutral with none, 5 or 0. `v` means `ü`. Any consonants around one run of vowels will do, even if
    Mandarin has no such syllable. Syllables are parted by a space, an apostrophe or a tone number, or
    else the second begins with a consonant. A word is shown with an apostrophe if its second syllable
    begins with a vowel. Two words are the same if their syllables and tones are, ignoring capitals.

14. **The tutor's preview has a hint where 不 or 一 is said in another tone.** The word's characters have
    to begin with it, after any number or punctuation, as in `1.不是`. For bù before a fourth tone, the
    hint suggests bú. For yī, it suggests yí before a fourth tone and yì before the others, and says that
    yī is right in numbers and dates. It gives the whole word as it would be typed. No other word gets a
    hint, there's still a link, and the student never sees one.

    *Proved:* A suggestion has a first tone that's heard differently, and the same second syllable. Only
    the tutor's screen can ask for one.

15. **A link gives exactly the tutor's homework or none,** and changes nothing until the student agrees.
    It shows the title and the words, and warns if they'd replace other homework. Homework that's taken
    starts from nothing, unless it's another version of the current one. That has the same title and
    words, but other characters, meanings, capitals or order, and it keeps the progress. A link to the
    current homework just goes on with it, and a damaged link says so. A link leaves the address bar
    once it's dealt with. "Drop homework" asks first. Taking and dropping both keep the answers and
    widths, and drop any unanswered word.

    *Proved:* The part after the # reads back as exactly its homework. Cut short, it gives none, and it's
    called damaged if any of the homework is left. Catching other damage is only tested. Homework is
    taken only from the dialog, with the progress described, and dropped only after a yes to some
    question. Both keep the answers and widths.

16. **A word is passed for good** once it's been wholly right in two kinds of voice, with no miss of it
    in between. Every answer to the same word counts, wherever it was dealt from, but only since the
    homework was taken. Its first seat shows the earliest voice since its last miss. The page announces
    when the last word is passed.

    *Proved:* A word is passed just then, and stays so. An answer is wholly right if it would sound the
    same as the word. Only a checked answer counts, and for no word but the one that was heard.

17. **The tutor's note ends with any homework.** It gives the title, how many words are passed, and how
    many have been answered since it was taken. Then comes each word in the tutor's order, with its
    dictionary tones and how often it was wholly right. With homework, the note and Start over are there
    even before the first answer.

    *Proved:* A word's two figures are the answers counted for it, and how many were wholly right.

18. **Any word in the homework's panel can be pressed,** which hums it and opens it there. It shows the
    tutor's characters and meaning, its tones, as in "3–3, hummed as 2–3", and both curves. It's hummed
    and drawn just as the drill would give it now. Every press cuts off any sound that's playing or
    waiting to, and takes the next voice of Fox, Bear, Rabbit, Ox, Chick and Panda, starting from Fox after
    a reload. If the sound fails, the word still opens.

    One word is open at a time, and pressing it again hums it again. It stays open, even across screens,
    until "Close", another word or a reload, or until its homework is dropped or replaced. Another version
    of the homework keeps it open, as now written. "Close" stops no sound.

    *Proved:* A studied word has the sound that it would be dealt with in that voice, and the voices come
    in that order and around again. That a press plays that sound and moves on a voice is only tested.

19. **Studying is kept apart from the drill.** A word that's waiting for an answer stays hidden and keeps
    its picks, and the open word gives no sign of whether it's the same one. Neither word's sound traces
    the other's curves, and the panel's doesn't count as hearing the drill's.

    *Proved:* The drill never plays as if from the panel, and the panel's sound never counts as hearing
    the drill's word. The tracing is only tested.

### What's in sight, and Enter

20. **A press scrolls to what it shows,** no further than it must, and never away from it. After Check,
    both curves are wholly in sight in any window from 320 pixels wide that's tall enough for them. Then
    come the marks, the button that goes on, any news and the remark, as far as there's room. That's why a
    phone has the remark below the buttons. A new word brings in its tone buttons and then Check, and a
    finished round its score and then the button that goes on. An open word comes into sight too, and
    fits a phone.

21. **No message covers the drill's curves, marks or buttons.** In two columns, its news is in toasts
    beside it. In one column, no toast shows on Practice, and the news is written in the drill until the
    student goes on. The drill also says that the record couldn't be saved, until a save works. Its
    messages are below its buttons, or at its top before a word is dealt.

22. **Whatever keeps a sound from playing, a notice says so,** and the next press tries afresh. The notice
    is wholly in sight after every press that fails. It stays at the top of the window until a sound
    plays, except on Set homework. Below it comes what the press showed: the drill's word, an open word,
    or else the button itself. The drill's curves shrink if that's what it takes to show both. If the
    student scrolls by hand, the page passes under the notice.

23. **Enter presses the button that has the focus,** such as a "Hear" button or a panel's word that was
    just clicked. On Practice, if that's none or the Practice tab, Enter works the drill. It checks a word
    that can be checked, replays one that can't, and goes on from the marks or the score. Before a word is
    dealt it does nothing. So after a look at another screen it goes on, whatever was pressed before.

## Known limits

- A missing apostrophe gets no warning, so `wǎnān` is read as wǎ and nān. Its tones are still right.
- `lăoshī` with a rounded mark, the textbook letter ɑ and `老师(老師) lǎoshī` are refused as unreadable,
  with no clue why.
- A link that corrects one tone, or a capital in the title, is other homework. It replaces all the
  progress, after a warning, and the earlier link doesn't bring that back.
- Opening a word closes the last one and moves the buttons, so a second press in the same place can hum
  a different word.
- The line of keys under the drill says that Enter goes on, even while it would press another button.
- A student isn't told when their record couldn't be read.
- Start over can erase homework without naming it, if another tab takes some while it's asking. If two
  tabs press Check in the same millisecond, one answer is lost.
- In a dark high-contrast theme, a picked tone's name is black on dark, and the round's pills vanish.
- Characters are left out on a device with no Chinese font.
- A link to ten ordinary words has about 450 characters, and the largest that's tested about 8,200.
- The page has been tried only in Chromium. Nobody has tried a real phone, a screen reader, a real Chinese
  font or a chat app, or judged the sound by ear. The thresholds in rules 5 and 7 suit made-up students,
  and haven't been tried on real ones.

## How it's tested

- Made-up students who go by shape, go by height, guess or swap two tones are run through the drill, 50
  of each. Those who go by height are all found within two rounds. Rule 9 is tested by counting deals.
- Page tests listen to the pitches that are sent to the loudspeaker, answer as a student would, and read
  back what's shown and copied. They cover held keys, double clicks, reloads, two tabs, failed sound, bad
  storage and damaged links, and they run the example above.
- In Chromium, tests measure what's in sight and what's covered, in windows from 320 by 110 to 1366 by 625.
- The scripts in test/ drive the built page. They send and study the largest homework, have the browser
  refuse to copy and throw at each call of Web Audio, and record each voice to measure its pitch. Of the
  volume envelope, only the peak and the gap between syllables are measured.

## The code

These are all in site/src.

| Where | What it has |
|-|-|
| app.stet, screens.stet | The page's frame, the claims about the whole page, and which screen is open |
| rules/ | The rules and their claims, with no vars or views |
| saved.stet | The student's record, and everything that changes it |
| sight.stet | What each press scrolls to and focuses. Its margins are in site/sight.css |
| practice/, coach/ | The drill, whose state is in drill.stet, and the panels beside it |
| compare/, progress/ | Compare voices and Your ear |
| homework/ | The tutor's screen, a link's dialog, and the homework's panel |
| sound/, parts/ | The synthesizer and its player, and the views that the screens share |
| helpers.tests, device.tests | The steps that page tests share, and the window that they measure in |

Spec functions, and the tests' own models, repeat the code on purpose. Never merge them with it.

The page uses Stet's look, icons, tabs, dialog, toasts, shortcuts and extra/data_table. It leaves out
tooltips, since a phone can't hover, and the shortcuts' palette and help sheet, since its few keys fit on
one line. In one column the drill's news isn't in toasts, since they'd cover it. Homework's words aren't
data tables, since they have no columns to sort. An open word isn't a dialog or a `<details>`, since it
stays open beside the drill, and a second press doesn't close it.

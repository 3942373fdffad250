# Mandarin Tone Ear

A listening drill for Mandarin's four tones. Six voices, from a bear to a chick, hum two-syllable
words as pitch glides. You pick both tones, and then see the curves. The drill learns whether you
follow the pitch's shape or merely its height, and changes what it plays to suit.

- **Practice** has rounds of ten words. Click the tones, or type 1 to 4 and press Enter. R replays.
  After a slip, you can hear your own answer, or the same word in a distant voice.
- **Compare voices** plays and draws any pair of tones in all six voices.
- **Your ear** shows confusions by position and by neighboring tone, over the last 300 words, and
  copies a note for your tutor.

There's no server, and a student's record stays in their browser. The page is written in Stet, whose
pages are experimental, and it has only been tried in Chromium. It needs Node 22.15 or later to build.

    stet run --watch                    # serves it at http://127.0.0.1:8080
    stet prove --thorough               # proves the claims
    stet test --thorough --scripts      # runs the tests, some of them in Chromium
    stet release                        # writes the site to site/dist

## Decisions

The brief left these open, and the owner has settled them.

- **3–3 is a right answer to a word that's written 2–3.** The two sound the same, and marks go by
  ear. And since syllables are marked separately, a first pick of 3 is right there whatever the
  second pick is.
- **Rising against dipping starts exaggerated** for everyone. The other five contrasts are
  exaggerated when they're mixed up.
- **The drill's third tone is a full dip,** even before another tone, because the short form of
  speech differs from a fourth tone largely by height. There's no neutral tone.

## The rules

1. The curves and the word stay hidden until both tones are picked and checked. A word that couldn't
   be played can't be answered.
2. Two third tones are played as a second and a third, and both readings are accepted. Such a word
   is counted as 2–3 in the tables.
3. Each syllable is marked separately.
4. The voice changes with every word.
5. A student goes by height if their slips lean toward the voice: a higher tone picked in a high
   voice, or a lower one in a low voice. Over the last 20 words, that takes at least five such slips,
   in a fifth of the low and high voices' syllables, and four times as many as lean the other way.
   At least three of them must also be left once those of the contrast with the most are set aside
   (just one contrast, in a tie). A contrast covers both directions and both positions. Otherwise a
   student is following the shape if they get three quarters right at each end, and still finding
   the shapes if they don't. Nobody is judged before three words in low voices and three in high ones.

   Twenty words can't always settle this. Someone who uses height for one contrast only isn't
   reported, and a guesser sometimes is.
6. Low and high voices alternate once a student goes by height, until they follow the shape.
7. A contrast is troublesome if it's mixed up twice with fewer than six right answers on its tones in
   between. It goes from natural to the widest of four widths, or back a step if it was narrowing.
8. A contrast narrows one step when each of its two tones has been named correctly in two different
   voices. A mix-up or a change of width starts that count again. A syllable that has two right
   answers doesn't count, and nor does one that was played wider than the contrast's own width.
9. A tone is played as wide as the widest of its three contrasts. Exaggeration stretches its
   movement, and leaves its average height alone. All four tones have the same length and volume
   envelope, and they slow down together.
10. A pair comes up more often if its tones are exaggerated, or were missed beside each other.

## What's proved

These hold for every input to the rules in site/src/rules. That the page calls those rules with the
right values, and shows their answers, is only tested.

- A 3–3 word is hummed with the tones 2–3, and every other word with its own. Turning those tones
  into sound is only tested.
- A pick is right just when the word would sound the same with that tone in that place. So neither
  the played tone nor the dictionary's ever loses a mark, and words that sound the same are marked
  the same.
- Changing one syllable's pick never changes the other's mark, and an answer needs both picks.
- A new word's voice is never that of the last word answered. A verdict of "going by height" starts
  the alternating, and only "following the shape" stops it. While it lasts, each voice is low or high,
  and never the same kind as the last. Reaching the right verdict is only tested, apart from these:
  a right answer never counts as a slip, nobody is judged before hearing both ends of the choir,
  slips that lean both ways alike aren't put down to height, and the verdict is never "going by
  height" when the slips in the last 20 words all lie in one contrast. Picking out those words'
  syllables is only tested, and so is finding out someone who does go by height.
- An exaggerated contrast narrows just when a right answer completes two voices for each of its
  tones, and by one step. Only right answers count toward that, and none is carried to another
  width. A right answer never widens a contrast. When mix-ups do widen one is only tested.
- A tone is dealt at least as wide as each of its contrasts. At every width, the five points that
  define it keep its shape and its average height. The curve between them is only tested.

It's also proved that Start over erases the record only after the student has agreed.

## What's only tested

- Made-up students who go by shape, go by height, guess or swap the two tones of one contrast are run
  through the drill, 50 of each. Those who go by height are all found within two rounds. The
  thresholds in rules 5 to 7 are a judgment that suits them, and haven't been tried on real learners.
- Page tests listen to the pitches that are sent to the loudspeaker, answer as a student would, and
  read back the marks, curves, scores, tables and the tutor's note. They also cover held keys, double
  clicks, reloads, two tabs, failed sound, bad storage and narrow windows.
- test/sound.mjs records the built page in Chromium, and measures the pitch of each voice. Nobody
  has yet judged the sound by ear.
- Chinese characters are left out on a device with no font for them. Both cases are tested with a
  fake, but the characters haven't been seen in a real font.

## The code

In site/src, rules/ has no vars or views. sound/ has the synthesizer, practice/, compare/ and
progress/ are the three screens, coach/ is the panel beside the drill, and parts/ has what they share.

The page uses Stet's look, icons, tabs, dialog, toasts, shortcuts and extra/data_table. It leaves out
tooltips, since a phone can't hover, and the shortcuts' palette and help sheet, since its few keys fit
on one line under the drill.

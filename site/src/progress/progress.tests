import test_tabs { BrowserTab, css, open_tab }
import ../helpers { FakeFonts, note, open_as, saved_student, store_student }
import ../parts/fonts { Fonts }
import ../rules/attempts { Attempt }
import ../rules/helpers as rules { after_answers, attempt, pair, times }
import ../rules/tones { Pair, Tone, all_pairs }
import ../rules/voices { Voice }
import ../sound/helpers as sound { FakeSpeaker, tones_heard }
import ../sound/speaker { Speaker }

with test_tabs, Speaker = FakeSpeaker {}, Fonts = FakeFonts {}

fn open_sample() -> BrowserTab {
  tab = open_as(after_answers([
    attempt(42, :panda, 43),
    attempt(21, :bear, 31),
    attempt(21, :fox, 31),
    attempt(21, :ox, 21),
    attempt(24, :chick, 24),
    attempt(33, :ox, 33),
  ]))
  tab.click("Your ear")
  tab
}

test "with no answers, the screen leads back to the drill" {
  tab = open_tab("/")
  tab.click("Your ear")
  tab.click("Go to the drill")
  expect tab.is_visible("Start listening")
}

test "confusions are shown for each position" {
  tab = open_sample()
  expect tab.texts(css(".covers")) == ["9 of 12 syllables right, in your last 6 words."]
  expect tab.texts(css(".percent")) == ["67% right", "83% right"]
  expect tab.texts(css(".first .picks tr"))
    == ["Tone as 1 as 2 as 3 as 4", "1 · · · ·", "2 · 3 2 ·", "3 · · · ·", "4 · · · 1"]
  expect tab.texts(css(".second .picks tbody tr"))
    == ["1 3 · · ·", "2 · · 1 ·", "3 · · 1 ·", "4 · · · 1"]
  expect tab.texts(css(".picks .slip")) == ["2", "1"]
}

test "confusions are shown beside each neighbor" {
  tab = open_sample()
  expect tab.texts(css(".first .neighbors tr")) == [
    "Tone before 1 before 2 before 3 before 4",
    "1 · · · ·",
    "2 1 of 3 · 1 of 1 1 of 1",
    "3 · · as 2–3 ·",
    "4 · 1 of 1 · ·",
  ]
  expect tab.texts(css(".second .neighbors tr")) == [
    "Tone after 1 after 2 after 3 after 4",
    "1 · 3 of 3 · ·",
    "2 · · · 0 of 1",
    "3 · 1 of 1 as 2–3 ·",
    "4 · 1 of 1 · ·",
  ]
}

test "the most frequent mix-ups are listed, and can be heard both ways" {
  tab = open_sample()
  expect tab.texts(css(".mix-ups strong, .mix-ups .muted")) == [
    "Tone 2 taken for tone 3", "2 times in 3, before tone 1",
    "Tone 2 taken for tone 3", "1 time in 1, after tone 4",
  ]
  tab.click("Hummed 2–1")
  expect tones_heard() == 21
  tab.click("Picked 4–3")
  expect tones_heard() == 43
}

// Shifting each pick by one, two and three tones makes every slip that can be made in a word.
test "each version of any mix-up draws the tones that it hums" {
  set_time_limit(3m)
  tab = open_sample()
  for written in all_pairs {
    for shift in 1..=3 {
      answer = Pair {
        first: Tone.all[(Int(written.first) + shift) % 4],
        second: Tone.all[(Int(written.second) + shift) % 4],
      }

      store_student(tab, after_answers([Attempt { written, voice: :fox, answer }]))
      expect tab.count(css(".mix-ups li")) > 0
      for card in 1..=tab.count(css(".mix-ups li")) {
        for version in 1..=2 {
          button = ".mix-ups li:nth-child({card}) button:nth-child({version})"
          tab.click(css(button))
          heard = pair(tones_heard())
          expect tab.count(css("{button} .tone-{heard.first.name} + .tone-{heard.second.name}"))
            == 1
        }
      }
    }
  }
}

test "a pick that makes 3–3 is drawn as it's hummed, and says why" {
  tab = open_as(after_answers([attempt(13, :fox, 33)]))
  tab.click("Your ear")
  picked = ".versions button:last-child"
  tab.click(css(picked))
  expect tones_heard() == 23
  expect tab.count(css("{picked} .tone-rising + .tone-dipping")) == 1
  expect tab.texts(css(".mix-ups .muted"))
    == ["1 time in 1, before tone 3", "3–3 is hummed as 2–3."]
}

test "the note for a tutor has the same figures" {
  expect note(open_sample()) == """
    Mandarin Tone Ear: my last 6 words
    Shape or height, in my last 6 words: Too early to tell
    First syllable: 4 of 6 right
    Second syllable: 5 of 6 right
    Tone 2 taken for tone 3, before tone 1: 2 times in 3
    Tone 2 taken for tone 3, after tone 4: 1 time in 1
    Still exaggerated: Rising and dipping (Widest)
    """
}

test "the screen has three mix-ups and the note six, by most times and then by fewest chances" {
  // Each has a word, its wrong answer, and how often it was wrong and right.
  rows = [
    (11, 21, 3, 1),
    (12, 42, 2, 2),
    (41, 11, 2, 1),
    (44, 24, 1, 0),
    (14, 34, 1, 1),
    (42, 32, 1, 2),
    (24, 14, 1, 3),
  ]
  tab = open_as(after_answers(rows.flat_map(((word, slip, wrong, right)) => {
    times(wrong, [attempt(word, :fox, slip)]) + times(right, [attempt(word, :fox, word)])
  })))

  tab.click("Your ear")
  expect tab.texts(css(".mix-ups strong, .mix-ups .muted")) == [
    "Tone 1 taken for tone 2", "3 times in 4, before tone 1",
    "Tone 4 taken for tone 1", "2 times in 3, before tone 1",
    "Tone 1 taken for tone 4", "2 times in 4, before tone 2",
  ]
  lines = note(tab).lines()
  expect lines[0] == "Mandarin Tone Ear: my last 21 words"
  expect lines.filter(it => it.contains("taken for")) == [
    "Tone 1 taken for tone 2, before tone 1: 3 times in 4",
    "Tone 4 taken for tone 1, before tone 1: 2 times in 3",
    "Tone 1 taken for tone 4, before tone 2: 2 times in 4",
    "Tone 4 taken for tone 2, before tone 4: 1 time in 1",
    "Tone 1 taken for tone 3, before tone 4: 1 time in 2",
    "Tone 4 taken for tone 3, before tone 2: 1 time in 3",
  ]
}

// Words of 1–1 in all six voices, with one slip, in the first syllable of the sixth.
fn open_with_one_slip(words: Int) -> BrowserTab {
  tab = open_as(
    after_answers(
      List.filled_by(words, i => attempt(11, Voice.all[i % 6], if i == 5 { 41 } else { 11 }))
    )
  )
  tab.click("Your ear")
  tab
}

test "the verdict says how many words it's from, apart from the totals" {
  (count, judged, all, right, verdict) = each(
    (1, "1 word", "1 word", "2 of 2", "Too early to tell"),
    (19, "19 words", "19 words", "37 of 38", "Following the shape"),
    (300, "20 words", "300 words", "599 of 600", "Following the shape"),
  )
  tab = open_with_one_slip(count)
  expect tab.texts(css(".overview h2, .judged, .covers")) == [
    verdict,
    "This verdict is from your last {judged}.",
    "{right} syllables right, in your last {all}.",
  ]
  expect note(tab).lines()[..2]
    == ["Mandarin Tone Ear: my last {all}", "Shape or height, in my last {judged}: {verdict}"]
}

test "one slip in 300 isn't rounded away" {
  expect open_with_one_slip(300).texts(css(".percent")) == ["99% right", "100% right"]
}

test "a cell with one slip in 300 isn't drawn as an empty one" {
  tab = open_with_one_slip(300)
  expect tab.texts(css(".first .cell:not(.blank)")) == ["299", "1", "299 of 300"]
}

test "starting over asks first, and puts away the word that was waiting" {
  tab = open_sample()
  for label in ["Practice", "Go on with round 1", "Your ear", "Start over", "Cancel"] {
    tab.click(label)
  }

  expect saved_student(tab).words_answered == 6
  for label in ["Start over", "Erase", "Go to the drill"] { tab.click(label) }
  expect saved_student(tab).words_answered == 0
  expect tab.is_visible("Start listening")
}

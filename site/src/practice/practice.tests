import test_tabs { BrowserTab, css, open_tab, wait }
import ../helpers { FakeFonts, answer, go_on, open_as, start }
import ../parts/fonts { Fonts }
import ../rules/attempts { Attempt }
import ../rules/helpers as rules { after_answers, attempt }
import ../sound/helpers as sound { FakeSpeaker, last_sound, semitones_covered, tones_heard }
import ../sound/speaker { Speaker }

with test_tabs, Speaker = FakeSpeaker {}, Fonts = FakeFonts {}

// A tone that's wrong for this one in any word.
fn wrong(tone: Int) -> Int {
  if tone == 1 { 4 } else { 1 }
}

test "the first screen hums a tone by itself, in another voice each time" {
  tone = each(1..=4)
  tab = open_tab("/")
  tab.click("Hear tone {tone}")
  voice = last_sound().voice
  wait(200ms)
  expect tones_heard() == tone
  expect tab.count(css(".sample:nth-child({tone}) .trace")) == 1 and tab.count(css(".trace")) == 1
  tab.click("Hear tone {tone}")
  expect tones_heard() == tone and last_sound().voice != voice
  wait(1s)
  expect tab.count(css(".trace")) == 0
}

test "a round is ten words, and its summary counts each syllable" {
  tab = start()
  var hummed = List<Int>()
  for word in 1..=10 {
    expect tab.texts(css(".round-bar h2")) == ["Round 1 · Word {word} of 10"]
    hummed.push(tones_heard())
    (first, second) = (tones_heard() / 10, tones_heard() % 10)
    answer(
      tab,
      (if word == 2 { wrong(first) } else { first }) * 10
        + if word <= 3 { wrong(second) } else { second },
    )
    expect tab.texts(css(".round-bar h2")) == ["Round 1 · Word {word} of 10"]
    if word < 10 { tab.click("Next word") }
  }

  expect tab.count(css(".pill .hit")) == 16
  expect tab.count(css(".pill .miss:first-child")) == 1
  tab.click("Finish the round")
  expect tab.texts(css(".summary h2, .total, .by-position span")) == [
    "A sharp ear.",
    "Round 1: 16 of 20 syllables right",
    "First syllable: 9 of 10",
    "Second syllable: 7 of 10",
  ]
  expect tab.texts(css(".word-tile")) == hummed.map(it => "{it / 10} {it % 10}")
  tab.click("Hear word 2, {hummed[1] / 10}–{hummed[1] % 10}, with 2 missed")
  expect tones_heard() == hummed[1]

  tab.click("Start round 2")
  expect tab.texts(css(".round-bar h2")) == ["Round 2 · Word 1 of 10"]
  expect tab.count(css(".pill i")) == 0
}

// Gets the tenth word right after these nine, and goes on to the summary.
fn finish_round(nine_words: [Attempt]) -> BrowserTab {
  tab = open_as(after_answers(nine_words))
  tab.click("Go on with round 1")
  answer(tab, tones_heard())
  tab.click("Finish the round")
  tab
}

test "a summary's heading goes by how many syllables were right" {
  (right, heading) = each(
    (20, "Every tone right."),
    (19, "A sharp ear."),
    (15, "You’re getting there."),
    (10, "You’re getting there."),
    (9, "Tones take time."),
  )
  picks = List.filled_by(18, i => if i < 20 - right { 4 } else { 1 })
  tab = finish_round(List.filled_by(9, i => attempt(11, :fox, picks[i] * 10 + picks[i + 9])))
  expect tab.texts(css(".summary h2, .total"))
    == [heading, "Round 1: {right} of 20 syllables right"]
}

test "a summary replays a word at today's widths, and not at those that it was heard at" {
  expect open_tab("/").texts(css(".width"))[3] == "Widest"
  tab = finish_round(
    List.filled_by(9, i => attempt(32, if i % 2 == 0 { :bear } else { :chick }, 32))
  )
  tab.click("Hear word 1, 3–2, with 0 missed")
  expect tones_heard() == 32 and last_sound().voice == :bear
  expect last_sound().glides.map(it => it.length_ms) == [400, 400]
  expect semitones_covered(0).round() == 5.0
}

test "a reload keeps the round, and doesn't count the word that was left unanswered" {
  tab = start()
  answer(tab, tones_heard())
  voice = last_sound().voice
  go_on(tab)
  tab.reload()
  tab.click("Go on with round 1")
  expect tab.texts(css(".round-bar h2")) == ["Round 1 · Word 2 of 10"]
  expect tab.count(css(".pill .hit")) == 2
  expect last_sound().voice != voice
}

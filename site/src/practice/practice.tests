import random
import test_tabs { BrowserTab, css, open_tab, wait }
import ../helpers { FakeFonts, answer, answers, go_on, open_as, picked, start }
import ../parts/fonts { Fonts }
import ../rules/attempts { Attempt }
import ../rules/helpers as rules { after_answers, attempt }
import ../sound/helpers as sound { FakeSpeaker, last_sound, semitones_covered, tones_heard }
import ../sound/speaker { Speaker }

with test_tabs, Speaker = FakeSpeaker {}, Fonts = FakeFonts {}

// A tone that's wrong for this one in any word.
fn wrong(tone: Int) -> Int {
  if tone == 1 { 4 } else { 1 }
}

test "the first screen hums a tone by itself, in another voice each time" {
  tone = each(1..=4)
  tab = open_tab("/")
  tab.click("Hear tone {tone}")
  voice = last_sound().voice
  wait(200ms)
  expect tones_heard() == tone
  expect tab.count(css(".sample:nth-child({tone}) .trace")) == 1 and tab.count(css(".trace")) == 1
  tab.click("Hear tone {tone}")
  expect tones_heard() == tone and last_sound().voice != voice
  wait(1s)
  expect tab.count(css(".trace")) == 0
}

test "a round is ten words, and its summary counts each syllable" {
  tab = start()
  var hummed = List<Int>()
  for word in 1..=10 {
    expect tab.texts(css(".round-bar h2")) == ["Round 1 · Word {word} of 10"]
    hummed.push(tones_heard())
    (first, second) = (tones_heard() / 10, tones_heard() % 10)
    answer(
      tab,
      (if word == 2 { wrong(first) } else { first }) * 10
        + if word <= 3 { wrong(second) } else { second },
    )
    expect tab.texts(css(".round-bar h2")) == ["Round 1 · Word {word} of 10"]
    if word < 10 { tab.click("Next word") }
  }

  expect tab.count(css(".pill .hit")) == 16
  expect tab.count(css(".pill .miss:first-child")) == 1
  tab.click("Finish the round")
  expect tab.texts(css(".summary h2, .total, .by-position span")) == [
    "A sharp ear.",
    "Round 1: 16 of 20 syllables right",
    "First syllable: 9 of 10",
    "Second syllable: 7 of 10",
  ]
  expect tab.texts(css(".word-tile")) == hummed.map(it => "{it / 10} {it % 10}")
  tab.click("Hear word 2, {hummed[1] / 10}–{hummed[1] % 10}, with 2 missed")
  expect tones_heard() == hummed[1]

  tab.click("Start round 2")
  expect tab.texts(css(".round-bar h2")) == ["Round 2 · Word 1 of 10"]
  expect tab.count(css(".pill i")) == 0
}

// Gets the tenth word right after these nine, and goes on to the summary.
fn finish_round(nine_words: [Attempt]) -> BrowserTab {
  tab = open_as(after_answers(nine_words))
  tab.click("Go on with round 1")
  answer(tab, tones_heard())
  tab.click("Finish the round")
  tab
}

test "a summary's heading goes by how many syllables were right" {
  (right, heading) = each(
    (20, "Every tone right."),
    (19, "A sharp ear."),
    (15, "You’re getting there."),
    (10, "You’re getting there."),
    (9, "Tones take time."),
  )
  picks = List.filled_by(18, i => if i < 20 - right { 4 } else { 1 })
  tab = finish_round(List.filled_by(9, i => attempt(11, :fox, picks[i] * 10 + picks[i + 9])))
  expect tab.texts(css(".summary h2, .total"))
    == [heading, "Round 1: {right} of 20 syllables right"]
}

test "a summary replays a word at today's widths, and not at those that it was heard at" {
  expect open_tab("/").texts(css(".width"))[3] == "Widest"
  tab = finish_round(
    List.filled_by(9, i => attempt(32, if i % 2 == 0 { :bear } else { :chick }, 32))
  )
  tab.click("Hear word 1, 3–2, with 0 missed")
  expect tones_heard() == 32 and last_sound().voice == :bear
  expect last_sound().glides.map(it => it.length_ms) == [400, 400]
  expect semitones_covered(0).round() == 5.0
}

test "a reload keeps the round, and doesn't count the word that was left unanswered" {
  tab = start()
  answer(tab, tones_heard())
  voice = last_sound().voice
  go_on(tab)
  tab.reload()
  tab.click("Go on with round 1")
  expect tab.texts(css(".round-bar h2")) == ["Round 1 · Word 2 of 10"]
  expect tab.count(css(".pill .hit")) == 2
  expect last_sound().voice != voice
}

test "a whole round can be done from the keyboard" {
  tab = start()
  for _ in 0..10 {
    for key in ["{tones_heard() / 10}", "{tones_heard() % 10}", "enter", "enter"] { tab.press(key) }
  }

  expect tab.texts(css(".total")) == ["Round 1: 20 of 20 syllables right"]
  tab.press("enter")
  expect tab.is_visible("Round 2 · Word 1 of 10")
}

test "typed tones can be taken back or begun again, but not once they're marked" {
  tab = start()
  for key in ["1", "2", "backspace", "4"] { tab.press(key) }
  expect picked(tab) == ["1", "4"]
  tab.press("3")
  expect picked(tab) == ["3"] and tab.is_disabled("Check")
  for key in ["2", "enter", "backspace", "1", "1"] { tab.press(key) }
  expect answers(tab) == ["3–2"]
  plays = Speaker.play.calls.size
  tab.press("r")
  expect Speaker.play.calls.size == plays + 1
}

test "Enter checks an answer that was typed before the word could be played" {
  tab = open_tab("/")
  Speaker.play.answer_next(:unavailable)
  tab.click("Start listening")
  for key in ["1", "2", "r", "enter"] { tab.press(key) }
  expect answers(tab) == ["1–2"]
}

test "hearing a word once more leaves the focus where it is" {
  tab = start()
  for key in ["1", "2"] { tab.press(key) }
  tab.press_in("Hear it again", "enter")
  expect Speaker.play.calls.size == 2 and tab.is_focused("Hear it again")
}

type Keystroke = tone | take_back | replay | failed_replay

test "whatever is typed, and whenever the word plays, Enter is ready to check" {
  set_time_limit(120s)
  var rng = random.new(each(0..20))
  tab = open_tab("/")
  if each(true, false) { Speaker.play.answer_next(:unavailable) }
  tab.click("Start listening")
  for _ in 0..8 {
    stroke = [Keystroke.tone, :tone, :take_back, :replay, :failed_replay][rng.below(5)]
    if stroke == :failed_replay { Speaker.play.answer_next(:unavailable) }
    tab.press(match stroke {
      :tone => "1"
      :take_back => "backspace"
      :replay | :failed_replay => "r"
    })

    expect tab.is_disabled("Check") or tab.is_focused("Check")
  }
}

test "a key that's held down counts once" {
  tab = start()
  tab.key_down("2")
  tab.key_repeat("2")
  tab.key_up("2")
  expect picked(tab) == ["2"]
  tab.press("1")
  tab.key_down("enter")
  tab.key_repeat("enter")
  expect tab.is_visible("Next word")
}

fn look_away_and_press_enter(tab: BrowserTab) {
  for label in ["Your ear", "Practice"] { tab.click(label) }
  tab.press("enter")
}

test "after a look at Your ear, Enter checks a whole answer, and then goes on" {
  tab = start()
  for key in ["1", "2"] { tab.press(key) }
  look_away_and_press_enter(tab)
  expect answers(tab) == ["1–2"] and tab.is_visible("Next word")
  look_away_and_press_enter(tab)
  expect tab.is_visible("Round 1 · Word 2 of 10") and tab.is_disabled("Check")
  tab.press("3")
  look_away_and_press_enter(tab)
  expect answers(tab) == ["1–2"] and picked(tab) == ["3"]
}

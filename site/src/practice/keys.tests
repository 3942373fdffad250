import random
import test_tabs { BrowserTab, css, open_tab }
import ../helpers { FakeFonts, answers, entry, open_as, picked, saved_student, start }
import ../parts/fonts { Fonts }
import ../rules/helpers as rules { after_answers, attempt, lesson_4, taking, times }
import ../rules/student { Student }
import ../sound/helpers as sound { FakeSpeaker, tones_heard }
import ../sound/speaker { Speaker }

with test_tabs, Speaker = FakeSpeaker {}, Fonts = FakeFonts {}

test "a whole round can be done from the keyboard" {
  tab = start()
  for _ in 0..10 {
    for key in ["{tones_heard() / 10}", "{tones_heard() % 10}", "enter", "enter"] { tab.press(key) }
  }

  expect tab.texts(css(".total")) == ["Round 1: 20 of 20 syllables right"]
  tab.press("enter")
  expect tab.is_visible("Round 2 · Word 1 of 10")
}

test "typed tones can be taken back or begun again, but not once they're marked" {
  tab = start()
  for key in ["1", "2", "backspace", "4"] { tab.press(key) }
  expect picked(tab) == ["1", "4"]
  tab.press("3")
  expect picked(tab) == ["3"] and tab.is_disabled("Check")
  for key in ["2", "enter", "backspace", "1", "1"] { tab.press(key) }
  expect answers(tab) == ["3–2"]
  plays = Speaker.play.calls.size
  tab.press("r")
  expect Speaker.play.calls.size == plays + 1
}

test "Enter checks an answer that was typed before the word could be played" {
  tab = open_tab("/")
  Speaker.play.answer_next(:unavailable)
  tab.click("Start listening")
  for key in ["1", "2", "r", "enter"] { tab.press(key) }
  expect answers(tab) == ["1–2"]
}

test "hearing a word once more leaves the focus where it is" {
  tab = start()
  for key in ["1", "2"] { tab.press(key) }
  tab.press_in("Hear it again", "enter")
  expect Speaker.play.calls.size == 2 and tab.is_focused("Hear it again")
}

type Keystroke = tone | take_back | replay | failed_replay

test "whatever is typed, and whenever the word plays, Enter is ready to check" {
  set_time_limit(120s)
  var rng = random.new(each(0..20))
  tab = open_tab("/")
  if each(true, false) { Speaker.play.answer_next(:unavailable) }
  tab.click("Start listening")
  for _ in 0..8 {
    stroke = [Keystroke.tone, :tone, :take_back, :replay, :failed_replay][rng.below(5)]
    if stroke == :failed_replay { Speaker.play.answer_next(:unavailable) }
    tab.press(match stroke {
      :tone => "1"
      :take_back => "backspace"
      :replay | :failed_replay => "r"
    })

    expect tab.is_disabled("Check") or tab.is_focused("Check")
  }
}

test "a key that's held down counts once" {
  tab = start()
  tab.key_down("2")
  tab.key_repeat("2")
  tab.key_up("2")
  expect picked(tab) == ["2"]
  tab.press("1")
  tab.key_down("enter")
  tab.key_repeat("enter")
  expect tab.is_visible("Next word")
}

type Outing = stay | click(Text) | arrow_keys | go_to_the_drill

fn go_out(tab: BrowserTab, outing: Outing) {
  match outing {
    :stay => {}
    :click(screen) => for label in [screen[..], "Practice"] { tab.click(label) }
    :arrow_keys => {
      tab.press_in("Practice", "right")
      for key in ["enter", "left"] { tab.press(key) }
      expect tab.is_focused("Practice")
    }
    :go_to_the_drill => {
      tab.click("Your ear")
      tab.click(if tab.is_visible("Go to the drill") { "Go to the drill" } else { "Practice" })
    }
  }
}

fn look_away_and_press_enter(tab: BrowserTab) {
  go_out(tab, :click("Your ear"))
  tab.press("enter")
}

test "after a look at Your ear, Enter checks a whole answer, and then goes on" {
  tab = start()
  for key in ["1", "2"] { tab.press(key) }
  look_away_and_press_enter(tab)
  expect answers(tab) == ["1–2"] and tab.is_visible("Next word")
  look_away_and_press_enter(tab)
  expect tab.is_visible("Round 1 · Word 2 of 10") and tab.is_disabled("Check")
  tab.press("3")
  look_away_and_press_enter(tab)
  expect answers(tab) == ["1–2"] and picked(tab) == ["3"]
}

// After one more Enter: what the drill says, what's picked and recorded, and how many sounds
// played.
type Outcome = (List<Text>, List<Text>, List<Text>, Int)

fn after_enter(tab: BrowserTab) -> Outcome {
  plays = Speaker.play.calls.size
  tab.press("enter")
  (
    tab.texts(css(".round-bar h2, .stage .actions .primary")),
    picked(tab),
    answers(tab),
    Speaker.play.calls.size - plays,
  )
}

test "wherever a student is in the drill, and however they come back, Enter does as it would have" {
  set_time_limit(120s)
  (answered, is_heard, typed) = each(
    (0, true, ""),
    (0, true, "start"),
    (0, true, "start 1"),
    (0, true, "start 1 2"),
    (0, false, "start 1 2"),
    (0, true, "start 1 2 enter"),
    (9, true, "start 1 2 enter"),
    (9, true, "start 1 2 enter enter"),
  )
  student = after_answers(times(answered, [attempt(14, :fox, 14)]))
  outings = [
    Outing.stay,
    :click("Compare voices"),
    :click("Set homework"),
    :arrow_keys,
    :go_to_the_drill,
  ]
  var outcomes = Set<Outcome>()
  for outing in outings {
    tab = open_as(student)
    if not is_heard { Speaker.play.answer_next(:unavailable) }
    for key in typed.words() {
      if key == "start" { tab.click(css(".actions .primary")) } else { tab.press(key) }
    }

    go_out(tab, outing)
    outcomes.add(after_enter(tab))
    tab.close()
  }

  expect outcomes.size == 1
}

test "Enter presses any other button that has the focus, and checks nothing" {
  tab = open_as(taking(lesson_4()))
  tab.click("Start listening")
  for key in ["1", "2"] { tab.press(key) }
  go_out(tab, :click("Your ear"))
  tab.click(entry("lǜchá"))
  expect after_enter(tab) == (["Round 1 · Word 1 of 10", "Check"], ["1", "2"], [], 1)
  expect tones_heard() == 42

  tab.press_in("Drop homework", "enter")
  tab.press_in("Cancel", "enter")
  tab.press_in("Your ear", "enter")
  tab.press("enter")
  expect tab.is_visible("Nothing to show yet") and saved_student(tab).history.is_empty()
}

test "Enter repeats a button that has just hummed, but not after a look at another screen" {
  tab = open_as(taking(lesson_4()))
  tab.click("Start listening")
  for key in ["1", "2"] { tab.press(key) }
  tab.click(each("Hear it again", entry("lǜchá")))
  if each(false, true) {
    go_out(tab, :click("Your ear"))
    expect after_enter(tab) == (["Round 1 · Word 1 of 10", "Next word"], [], ["1–2"], 1)
  } else {
    expect after_enter(tab) == (["Round 1 · Word 1 of 10", "Check"], ["1", "2"], [], 1)
  }
}

test "an Enter that's held on the way back to the drill checks nothing" {
  tab = open_as(Student())
  tab.click("Start listening")
  for key in ["1", "2"] { tab.press(key) }
  tab.click("Your ear")
  tab.focus("Go to the drill")
  tab.key_down("enter")
  tab.key_repeat("enter")
  expect tab.is_enabled("Check") and saved_student(tab).history.is_empty()
}

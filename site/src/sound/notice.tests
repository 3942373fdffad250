// Where the notice about sound is. These need layout, so they run in Chromium.
import test_tabs { css, role, wait }
import ../device { Device }
import ../helpers { FakeFonts, answer, entry, nth_entry, pick }
import ../parts/fonts { Fonts }
import ../rules/helpers as rules { answer_word, lesson_4, long_lesson, taking }
import ./helpers as sound { FakeSpeaker }
import ./speaker { Speaker }

with test_tabs, Speaker = FakeSpeaker {}, Fonts = FakeFonts {}

test "the notice is in sight after each press whose sound fails, and goes once one plays" {
  set_time_limit(120s)
  (width, height) = each((1366, 625), (375, 553), (844, 340))
  device = Device(width, height)
  tab = device.tab
  for label in ["Start listening", "Hear it again", "Second syllable: 3 Dipping"] {
    if label == "Second syllable: 3 Dipping" { tab.click("Compare voices") }
    Speaker.play.answer_next(:unavailable)
    device.reach(label)
    expect tab.has_text(role(:alert), "wouldn’t play the sound") and device.shows(".no-sound")
    wait(1s)
  }

  device.reach("Second syllable: 3 Dipping")
  expect not tab.is_visible(role(:alert)) and tab.count(css(".column.playing")) == 1
}

test "the notice stays in sight as a screen is scrolled, except on Set homework" {
  set_time_limit(120s)
  phone = Device(375, 553)
  tab = phone.tab
  Speaker.play.answer_next(:unavailable)
  phone.reach("Start listening")
  for (screen, stays) in [("Compare voices", true), ("Set homework", false)] {
    tab.click(screen)
    tab.scroll_by(css("html"), 0.0, 5000.0)
    expect not phone.shows("h1") and phone.shows(".no-sound") == stays
  }

  notice = tab.bounding_box(css(".no-sound"))
  expect notice.y + notice.height <= 0.0
}

// The notice is wholly in the window, with no toast over it, and what the press showed is below it.
fn expect_both_in_sight(device: Device, shown: Str) {
  notice = device.tab.bounding_box(css(".no-sound"))
  expect device.shows(".no-sound") and not device.boxes(".toast").any(it => it.overlaps(notice))
  expect device.shows(shown) and not device.covers(shown)
}

test "whichever press fails, and however late, the notice is in sight with what the press showed" {
  set_time_limit(180s)
  (width, height) = each((320, 568), (460, 480), (760, 420), (1366, 625))
  failure: Speaker.play = each(:unavailable, :timed_out)
  var student = taking(lesson_4())
  for _ in 0..8 { answer_word(edit student, "lǎoshī", :bear, 14) }
  device = Device(width, height, student)
  tab = device.tab

  // These are the keys or buttons that lead to each one that plays, then that one, and what it
  // shows.
  presses: List<(List<Text>, Text, Text)> = [
    ([], ".sample:first-child", ".sample"),
    ([], ".actions .primary", ".picker, #replay, #go-on"),
    ([], "#replay", ".picker, #replay, #go-on"),
    (["1", "1"], "#go-on", ".stage .staff"),
    ([], ".actions button:first-child", ".stage .staff"),
    ([], ".actions button:nth-last-child(2)", ".stage .staff"),
    ([], ".homework li:last-child .entry", ".open-word .staff"),
    ([], "#go-on", ".picker, #go-on"),
    (["1", "1", "enter", "enter"], ".word-tile:first-child", ".word-tile:first-child"),
    ([], "#go-on", ".picker, #go-on"),
    (["Compare voices"], ".actions .primary", ".actions .primary"),
    ([], ".segmented button:last-child", ".segmented"),
    (
      ["Your ear", "Copy a note for your tutor"],
      ".mix-ups li:first-child button:first-child",
      ":focus",
    ),
  ]
  for (steps, button, shown) in presses {
    for step in steps {
      if step is "1" | "enter" { tab.press(step) } else { tab.click(step) }
    }

    // The button is at the very top of the window, where the notice will come, if it can be.
    tab.scroll_by(css("html"), 0.0, tab.bounding_box(css(button)).y.floor())
    Speaker.play.answer_next(failure)
    tab.press_in(css(button), "enter")
    if failure == :timed_out { wait(3.1s) }
    expect_both_in_sight(device, shown)

    // A sound that plays takes the notice away, and the drill's word can then be checked.
    if button.contains(".entry") or tab.count(css(".syllables")) == 0 {
      tab.press("enter")
    } else {
      tab.press("r")
    }

    expect not tab.is_visible(role(:alert)) and device.shows(shown)
  }
}

test "with the notice already there, Check shows the curves below it, and then the rest" {
  set_time_limit(120s)
  (width, height) = each((320, 568), (375, 553), (844, 340), (915, 280), (1366, 625))
  device = Device(width, height)
  tab = device.tab
  tab.click("Start listening")
  for key in ["1", "1"] { tab.press(key) }
  for key in ["r", "enter"] {
    Speaker.play.answer_next(:unavailable)
    tab.press(key)
  }

  expect_both_in_sight(device, if height > 500 { ".staff, .mark, #go-on" } else { ".staff" })
}

test "if a panel's word fails, the notice and the word are both in sight" {
  set_time_limit(120s)
  device = Device(each(340, 1100), 640, taking(long_lesson()), has_touch: false)
  tab = device.tab
  for number in [8, 30, 1] {
    Speaker.play.answer_next(:unavailable)
    tab.press_in(nth_entry(number), "enter")
    notice = tab.bounding_box(role(:alert))
    expect notice.y >= 0.0
    device.expect_open_word(number, top: notice.y + notice.height)
  }

  tab.press("enter")
  expect not tab.is_visible(role(:alert))
  device.expect_open_word(1)
}

test "a panel's word that fails late doesn't scroll away from the drill that's been gone back to" {
  set_time_limit(120s)
  phone = Device(320, 568, taking(lesson_4()))
  tab = phone.tab
  tab.click("Start listening")
  Speaker.play.answer_next(:timed_out)
  tab.click(entry("lǜchá"))
  is_checked = each(false, true)
  if is_checked { answer(tab, 11) } else { pick(tab, :first, :level) }
  wait(3.1s)
  expect_both_in_sight(phone, if is_checked { ".stage .staff" } else { ".picker" })
}

// These need layout, so they run in Chromium.
import test_tabs { css, wait }
import ../device { Device }
import ../helpers { FakeFonts, entry, link_to, nth_entry }
import ../parts/fonts { Fonts }
import ../rules/helpers as rules { assigned, lesson_4, long_lesson, taking }
import ../sound/helpers as sound { FakeSpeaker, tones_heard }
import ../sound/speaker { Speaker }

with test_tabs, Speaker = FakeSpeaker {}, Fonts = FakeFonts {}

test "any of thirty words comes into sight when it's pressed, and fits the window" {
  set_time_limit(120s)
  device = Device(each(340, 700, 1100), 640, taking(long_lesson()), has_touch: false)
  tab = device.tab
  tab.click(nth_entry(1))
  device.expect_open_word(1)

  // "Close" is on the way.
  for _ in 0..30 { tab.press("tab") }
  expect tab.is_focused(nth_entry(30))
  tab.press("enter")
  device.expect_open_word(30)
  for number in [15, 2, 29] {
    tab.press_in(nth_entry(number), "enter")
    device.expect_open_word(number)
  }

  tab.click(nth_entry(30))
  tab.visit(link_to(assigned("Lesson 5", long_lesson().words[29].spelling())))
  tab.click("Take it")
  expect tab.count(css(".entry")) == 1 and tab.count(css(".open-word")) == 0
}

test "the curves are in sight even if the word's characters are taller than the window" {
  set_time_limit(120s)
  lesson = assigned("Lesson 4", "{"好".repeat(600)} zhuàngchuàng = {"W".repeat(60)}")
  device = Device(340, 640, taking(lesson), has_touch: false)
  device.tab.click(nth_entry(1))
  expect device.tab.bounding_box(css(".open-word")).height > device.height
  device.expect_open_word(1)
}

test "a tapped word stays under the finger as it opens, to be tapped again" {
  set_time_limit(120s)
  (spelling, tones) = each(("lǎoshī", 31), ("nǐhǎo", 23))
  tab = Device(390, 1400).tab
  tab.visit(link_to(lesson_4()))
  tab.click("Take it")
  wait(1s)
  was = tab.bounding_box(entry(spelling))
  for _ in 0..2 { tab.tap(entry(spelling)) }
  now = tab.bounding_box(entry(spelling))
  expect now.x == was.x and now.y == was.y and now.width >= was.width
  expect Speaker.play.calls.size == 2 and tones_heard() == tones
}

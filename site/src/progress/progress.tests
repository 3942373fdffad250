import test_tabs { BrowserTab, css, open_tab }
import ../helpers { FakeFonts, open_after }
import ../parts/fonts { Fonts }
import ../rules/helpers as rules { attempt }
import ../sound/helpers as sound { FakeSpeaker }
import ../sound/speaker { Speaker }

with test_tabs, Speaker = FakeSpeaker {}, Fonts = FakeFonts {}

fn open_sample() -> BrowserTab {
  tab = open_after([
    attempt(42, :panda, 43),
    attempt(21, :bear, 31),
    attempt(21, :fox, 31),
    attempt(21, :ox, 21),
    attempt(24, :chick, 24),
    attempt(33, :ox, 33),
  ])
  tab.click("Your ear")
  tab
}

test "with no answers, the screen leads back to the drill" {
  tab = open_tab("/")
  tab.click("Your ear")
  tab.click("Go to the drill")
  expect tab.is_visible("Start listening")
}

test "confusions are shown for each position" {
  tab = open_sample()
  expect tab.texts(css(".covers")) == ["9 of 12 syllables right, in your last 6 words."]
  expect tab.texts(css(".percent")) == ["67% right", "83% right"]
  expect tab.texts(css(".first .picks tr"))
    == ["Tone as 1 as 2 as 3 as 4", "1 · · · ·", "2 · 3 2 ·", "3 · · · ·", "4 · · · 1"]
  expect tab.texts(css(".second .picks tbody tr"))
    == ["1 3 · · ·", "2 · · 1 ·", "3 · · 1 ·", "4 · · · 1"]
  expect tab.texts(css(".picks .slip")) == ["2", "1"]
}

test "confusions are shown beside each neighbor" {
  tab = open_sample()
  expect tab.texts(css(".first .neighbors tr")) == [
    "Tone before 1 before 2 before 3 before 4",
    "1 · · · ·",
    "2 1 of 3 · 1 of 1 1 of 1",
    "3 · · as 2–3 ·",
    "4 · 1 of 1 · ·",
  ]
  expect tab.texts(css(".second .neighbors tr")) == [
    "Tone after 1 after 2 after 3 after 4",
    "1 · 3 of 3 · ·",
    "2 · · · 0 of 1",
    "3 · 1 of 1 as 2–3 ·",
    "4 · 1 of 1 · ·",
  ]
}

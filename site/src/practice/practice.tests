import test_tabs { css, open_tab, wait }
import ../helpers { FakeFonts, answer, go_on, start }
import ../parts/fonts { Fonts }
import ../sound/helpers as sound { FakeSpeaker, last_sound, tones_heard }
import ../sound/speaker { Speaker }

with test_tabs, Speaker = FakeSpeaker {}, Fonts = FakeFonts {}

// A tone that's wrong for this one in any word.
fn wrong(tone: Int) -> Int {
  if tone == 1 { 4 } else { 1 }
}

test "the first screen hums a tone by itself, in another voice each time" {
  tone = each(1..=4)
  tab = open_tab("/")
  tab.click("Hear tone {tone}")
  voice = last_sound().voice
  wait(200ms)
  expect tones_heard() == tone
  expect tab.count(css(".sample:nth-child({tone}) .trace")) == 1 and tab.count(css(".trace")) == 1
  tab.click("Hear tone {tone}")
  expect tones_heard() == tone and last_sound().voice != voice
  wait(1s)
  expect tab.count(css(".trace")) == 0
}

test "a round is ten words, and its summary counts each syllable" {
  tab = start()
  var hummed = List<Int>()
  for word in 1..=10 {
    expect tab.texts(css(".round-bar h2")) == ["Round 1 · Word {word} of 10"]
    hummed.push(tones_heard())
    (first, second) = (tones_heard() / 10, tones_heard() % 10)
    answer(
      tab,
      (if word == 2 { wrong(first) } else { first }) * 10
        + if word <= 3 { wrong(second) } else { second },
    )
    expect tab.texts(css(".round-bar h2")) == ["Round 1 · Word {word} of 10"]
    if word < 10 { tab.click("Next word") }
  }

  expect tab.count(css(".pill .hit")) == 16
  expect tab.count(css(".pill .miss:first-child")) == 1
  tab.click("Finish the round")
  expect tab.texts(css(".summary h2, .total, .by-position span")) == [
    "A sharp ear.",
    "Round 1: 16 of 20 syllables right",
    "First syllable: 9 of 10",
    "Second syllable: 7 of 10",
  ]
  expect tab.texts(css(".word-tile")) == hummed.map(it => "{it / 10} {it % 10}")
  tab.click("Hear word 2, {hummed[1] / 10}–{hummed[1] % 10}, with 2 missed")
  expect tones_heard() == hummed[1]

  tab.click("Start round 2")
  expect tab.texts(css(".round-bar h2")) == ["Round 2 · Word 1 of 10"]
  expect tab.count(css(".pill i")) == 0
}

test "a reload keeps the round, and doesn't count the word that was left unanswered" {
  tab = start()
  answer(tab, tones_heard())
  voice = last_sound().voice
  go_on(tab)
  tab.reload()
  tab.click("Go on with round 1")
  expect tab.texts(css(".round-bar h2")) == ["Round 1 · Word 2 of 10"]
  expect tab.count(css(".pill .hit")) == 2
  expect last_sound().voice != voice
}

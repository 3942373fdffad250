import json
import test_tabs { BrowserTab, css }
import ../helpers { FakeFonts, answer, go_on, open_after, saved_student, start }
import ../parts/fonts { Fonts }
import ../rules/helpers as rules { attempt, times }
import ../sound/helpers as sound { FakeSpeaker, last_sound, semitones_covered, tones_heard }
import ../sound/speaker { Speaker }

with test_tabs, Speaker = FakeSpeaker {}, Fonts = FakeFonts {}

// This goes by the average, since a low voice's exaggerated fall starts as high as a high voice.
fn sounds_high() -> Bool {
  hertz = last_sound().glides[0].hertz
  hertz.sum() / F64(hertz.size) > 185.0
}

test "a student who goes by height is told so, and gets low and high voices in turn" {
  tab = start()
  while not tab.is_visible("Going by height") {
    expect not tab.is_visible("Low and high voices are taking turns")
    answer(tab, if sounds_high() { 11 } else { 33 })
    go_on(tab)
  }

  expect tab.is_visible("Low and high voices are taking turns")
  expect tab.has_text(css(".toasts"), "low and high voices will take turns")
  for _ in 0..12 {
    was_high = sounds_high()
    answer(tab, if was_high { 11 } else { 33 })
    go_on(tab)
    expect sounds_high() != was_high
    expect last_sound().voice.height != :middle
  }
}

test "the verdict shows its evidence" {
  tab = open_after([
    attempt(14, :bear, 34), attempt(24, :ox, 33), attempt(31, :bear, 21),
    attempt(11, :fox, 33),
    attempt(41, :chick, 41), attempt(31, :rabbit, 11), attempt(33, :chick, 33),
    attempt(44, :rabbit, 44),
  ])
  expect tab.texts(css(".finding")) == ["Still finding the shapes"]
  expect tab.texts(css(".score-bar .figure")) == ["2 of 6", "7 of 8"]
  expect tab.count(css(".fill[style*='33%']")) == 1 and tab.count(css(".fill[style*='88%']")) == 1
  expect tab.texts(css(".leanings"))
    == ["In your last 8 words, 4 slips leaned toward the voice’s height, and 1 away."]
}

test "taking every third tone for a second, in any voice, isn't called going by height" {
  tab = open_after([
    attempt(14, :bear, 14), attempt(32, :chick, 22), attempt(31, :ox, 21),
    attempt(34, :rabbit, 24), attempt(42, :bear, 42), attempt(13, :chick, 12),
    attempt(21, :ox, 21), attempt(43, :rabbit, 42), attempt(11, :bear, 11),
    attempt(31, :chick, 21),
  ])
  expect tab.texts(css(".score-bar .figure")) == ["9 of 10", "5 of 10"]
  expect tab.texts(css(".leanings"))
    == ["In your last 10 words, 5 slips leaned toward the voice’s height, and 1 away."]
  expect tab.texts(css(".finding")) == ["Still finding the shapes"]
  expect not tab.is_visible("Low and high voices are taking turns")
  expect not saved_student(tab).is_alternating
  tab.click("Your ear")
  expect tab.texts(css(".overview h2")) == ["Still finding the shapes"]
  tab.click("Copy a note for your tutor")
  expect tab.copied()?.lines().get(1) == "Shape or height: Still finding the shapes"
}

test "slips in four contrasts are put down to height at once, and a low voice comes next" {
  tab = open_after(times(3, [attempt(24, :bear, 33), attempt(24, :chick, 11)]))
  expect tab.texts(css(".finding")) == ["Going by height"]
  tab.click("Go on with round 1")
  expect last_sound().voice.height == :low
}

test "going by height takes three slips beyond the contrast that has the most" {
  two_left = [
    attempt(22, :bear, 33), attempt(44, :chick, 11), attempt(21, :ox, 31),
    attempt(12, :rabbit, 12), attempt(14, :bear, 14), attempt(21, :chick, 21),
  ]
  before = open_after(two_left)
  expect before.texts(css(".finding")) == ["Still finding the shapes"]
  expect not before.is_visible("Low and high voices are taking turns")
  after = open_after(two_left[..] + [attempt(14, :ox, 34)])
  expect after.texts(css(".finding")) == ["Going by height"]
  expect after.is_visible("Low and high voices are taking turns")
}

test "a record that was saved alternating over one contrast gets today's verdict, and alternates" {
  tab = open_after(times(3, [attempt(12, :bear, 42), attempt(42, :chick, 12)]))
  saved = json.encode(saved_student(tab))
  tab.store(:local, "student", saved.replace(`"is_alternating":false`, `"is_alternating":true`))
  tab.reload()
  expect tab.texts(css(".finding")) == ["Still finding the shapes"]
  expect tab.is_visible("Low and high voices are taking turns")
}

test "each contrast shows its width, and the voices that it has been right in" {
  tab = open_after([attempt(14, :bear, 41), attempt(32, :fox, 32), attempt(21, :ox, 21)])
  expect tab.texts(css(".contrast"))[2..4] == ["Level and falling", "Rising and dipping"]
  expect tab.texts(css(".width"))
    == ["Natural", "Natural", "Widest", "Widest", "Natural", "Natural"]
  for label in [
    "1 right in: Ox",
    "4 right in: no voice yet",
    "2 right in: Fox, Ox",
    "3 right in: Fox",
  ] {
    expect tab.count(css("[aria-label='Tone {label}']")) == 1
  }

  expect tab.count(css(".seated")) == 4
}

test "a contrast says when another one is keeping its tone wide" {
  tab = open_after([attempt(24, :bear, 42), attempt(32, :fox, 32), attempt(32, :ox, 32)])
  expect tab.texts(css(".width"))[3..5] == ["Wide", "Widest"]
  expect tab.texts(css(".waiting")) == ["2 is still wider"]
  expect tab.count(css("li:nth-child(4) .reached")) == 1
  expect tab.count(css("li:nth-child(4) .reached:nth-child(2)")) == 1
}

test "a tone that's being kept wide earns nothing for the narrower contrast" {
  tab = open_after([attempt(24, :bear, 42), attempt(32, :fox, 32), attempt(32, :ox, 32)])
  tab.click("Go on with round 1")
  while not [12, 21, 22, 24, 32, 42].has(tones_heard()) {
    answer(tab, tones_heard())
    go_on(tab)
  }

  answer(tab, tones_heard())
  trainings = saved_student(tab).trainings
  expect trainings[3].voices_for(:rising).is_empty()
  expect trainings[4].voices_for(:rising) == [:fox, :ox, last_sound().voice]
}

test "the rising tone that's played narrows just as the page says" {
  tab = start()
  var heard = Map<Text, Text>()
  while not heard.has("Natural") {
    if tones_heard() / 10 == 2 {
      heard[tab.texts(css(".width"))[3]] = semitones_covered(0).to_fixed(0)
    }

    answer(tab, tones_heard())
    go_on(tab)
  }

  expect heard.map((width, span) => "{width} {span}")
    == ["Widest 9", "Wide 8", "Near natural 7", "Natural 6"]
  expect tab.is_visible("Following the shape")
}

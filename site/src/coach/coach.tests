import json
import test_tabs { BrowserTab, css }
import ../helpers {
  FakeFonts, add_answers, answer, go_on, note, open_as, open_on, saved_student, start, store_record,
}
import ../parts/fonts { Fonts }
import ../rules/helpers as rules { after_answers, attempt, times }
import ../rules/voices { Voice }
import ../sound/helpers as sound { FakeSpeaker, last_sound, semitones_covered, tones_heard }
import ../sound/speaker { Speaker }

with test_tabs, Speaker = FakeSpeaker {}, Fonts = FakeFonts {}

// This goes by the average, since a low voice's exaggerated fall starts as high as a high voice.
fn sounds_high() -> Bool {
  hertz = last_sound().glides[0].hertz
  hertz.sum() / F64(hertz.size) > 185.0
}

test "a student who goes by height is told so, and gets low and high voices in turn" {
  tab = start()
  while not tab.is_visible("Going by height") {
    expect not tab.is_visible("Low and high voices are taking turns")
    answer(tab, if sounds_high() { 11 } else { 33 })
    go_on(tab)
  }

  expect tab.is_visible("Low and high voices are taking turns")
  expect tab.has_text(css(".toasts"), "low and high voices will take turns")
  for _ in 0..12 {
    was_high = sounds_high()
    answer(tab, if was_high { 11 } else { 33 })
    go_on(tab)
    expect sounds_high() != was_high
    expect last_sound().voice.height != :middle
  }
}

test "the verdict shows its evidence" {
  tab = open_as(after_answers([
    attempt(14, :bear, 34), attempt(24, :ox, 33), attempt(31, :bear, 21),
    attempt(11, :fox, 33),
    attempt(41, :chick, 41), attempt(31, :rabbit, 11), attempt(33, :chick, 33),
    attempt(44, :rabbit, 44),
  ]))
  expect tab.texts(css(".finding")) == ["Still finding the shapes"]
  expect tab.texts(css(".score-bar .figure")) == ["2 of 6", "7 of 8"]
  expect tab.count(css(".fill[style*='33%']")) == 1 and tab.count(css(".fill[style*='88%']")) == 1
  expect tab.texts(css(".leanings"))
    == ["In your last 8 words, 4 slips leaned toward the voice’s height, and 1 away."]
}

test "taking every third tone for a second, in any voice, isn't called going by height" {
  tab = open_as(after_answers([
    attempt(14, :bear, 14), attempt(32, :chick, 22), attempt(31, :ox, 21),
    attempt(34, :rabbit, 24), attempt(42, :bear, 42), attempt(13, :chick, 12),
    attempt(21, :ox, 21), attempt(43, :rabbit, 42), attempt(11, :bear, 11),
    attempt(31, :chick, 21),
  ]))
  expect tab.texts(css(".score-bar .figure")) == ["9 of 10", "5 of 10"]
  expect tab.texts(css(".leanings"))
    == ["In your last 10 words, 5 slips leaned toward the voice’s height, and 1 away."]
  expect tab.texts(css(".finding")) == ["Still finding the shapes"]
  expect not tab.is_visible("Low and high voices are taking turns")
  expect not saved_student(tab).is_alternating
  tab.click("Your ear")
  expect tab.texts(css(".overview h2")) == ["Still finding the shapes"]
  expect note(tab).lines()[1] == "Shape or height, in my last 10 words: Still finding the shapes"
}

test "slips in four contrasts are put down to height at once, and a low voice comes next" {
  tab = open_as(after_answers(times(3, [attempt(24, :bear, 33), attempt(24, :chick, 11)])))
  expect tab.texts(css(".finding")) == ["Going by height"]
  tab.click("Go on with round 1")
  expect last_sound().voice.height == :low
}

test "going by height takes three slips beyond the contrast that has the most" {
  two_left = [
    attempt(22, :bear, 33), attempt(44, :chick, 11), attempt(21, :ox, 31),
    attempt(12, :rabbit, 12), attempt(14, :bear, 14), attempt(21, :chick, 21),
  ]
  before = open_as(after_answers(two_left))
  expect before.texts(css(".finding")) == ["Still finding the shapes"]
  expect not before.is_visible("Low and high voices are taking turns")
  after = open_as(after_answers(two_left[..] + [attempt(14, :ox, 34)]))
  expect after.texts(css(".finding")) == ["Going by height"]
  expect after.is_visible("Low and high voices are taking turns")
}

test "a record that was saved alternating over one contrast gets today's verdict, and alternates" {
  tab = open_as(after_answers(times(3, [attempt(12, :bear, 42), attempt(42, :chick, 12)])))
  saved = json.encode(saved_student(tab))
  store_record(tab, saved.replace(`"is_alternating":false`, `"is_alternating":true`))
  tab.reload()
  expect tab.texts(css(".finding")) == ["Still finding the shapes"]
  expect tab.is_visible("Low and high voices are taking turns")
}

const praise = "You know the tones whether the voice is low or high."

// The sentence that a student who follows the shape is shown.
fn sentence(tab: BrowserTab) -> Text {
  expect tab.texts(css(".finding")) == ["Following the shape"]
  tab.texts(css(".finding + p"))[0]
}

test "praise is held back for as long as three mix-ups of a contrast are in the last 20 words" {
  reserved = "You get most tones in low and high voices, but rising and dipping still get mixed up."
  tab = open_as(after_answers([
    attempt(14, :bear, 14), attempt(41, :chick, 41), attempt(21, :ox, 31),
    attempt(34, :rabbit, 24), attempt(11, :bear, 11), attempt(44, :chick, 44),
  ]))
  expect sentence(tab) == praise
  add_answers(tab, [attempt(42, :panda, 43)])
  expect sentence(tab) == reserved
  for word in 1..=16 {
    add_answers(tab, [attempt(11, if word % 2 == 1 { :bear } else { :chick }, 11)])
    expect sentence(tab) == if word <= 15 { reserved } else { praise }
  }
}

test "the contrast with the most mix-ups is named, or in a tie the first in the panel" {
  voices = [Voice.bear, :chick, :ox, :rabbit, :bear, :chick]
  tab = open_as(after_answers(voices[..].map(voice => attempt(11, voice, 11))))
  add_answers(tab, [
    attempt(32, :panda, 23), attempt(21, :fox, 31), attempt(14, :panda, 41), attempt(41, :fox, 11),
  ])
  expect sentence(tab).ends_with("but level and falling still get mixed up.")
  add_answers(tab, [attempt(24, :panda, 34)])
  expect sentence(tab).ends_with("but rising and dipping still get mixed up.")
}

test "each contrast shows its width, and the voices that it has been right in" {
  tab = open_as(after_answers([
    attempt(14, :bear, 41), attempt(32, :fox, 32), attempt(21, :ox, 21),
  ]))
  expect tab.texts(css(".contrast"))[2..4] == ["Level and falling", "Rising and dipping"]
  expect tab.texts(css(".width"))
    == ["Natural", "Natural", "Widest", "Widest", "Natural", "Natural"]
  for label in [
    "1 right in: Ox",
    "4 right in: no voice yet",
    "2 right in: Fox, Ox",
    "3 right in: Fox",
  ] {
    expect tab.count(css("[aria-label='Tone {label}']")) == 1
  }

  expect tab.count(css(".seated")) == 4
}

// The width of rising and dipping, and what a screen reader hears of each tone's seats.
fn rising_and_dipping(tab: BrowserTab) -> List<Text> {
  var shown: List<Text> = [tab.texts(css(".width"))[3]]
  for (number, tone) in [(2, "rising"), (3, "dipping")] {
    seats = ".contrasts li:nth-child(4) .seats.tone-{tone}"
    names = tab.name_of(css(seats)).replace("Tone {number} right in: ", "")
    shown.push(names)

    // The seats have those same faces, in order, and the rest are empty.
    faces = names.lower_ascii().split_text(", ").list().filter(it => it != "no voice yet")
    for i, face in faces {
      expect tab.count(css("{seats} > .{face}:nth-child({i + 2})")) == 1
    }

    expect tab.count(css("{seats} .seated")) == faces.size
    expect tab.count(css("{seats} .seat")) == 2 - faces.size
  }

  shown
}

test "Bear and Ox fill one seat, and the two tones can get their second from different kinds" {
  tab = open_as(after_answers([
    attempt(24, :bear, 24), attempt(21, :ox, 21), attempt(31, :bear, 31), attempt(34, :ox, 34),
  ]))
  expect tab.has_text(css(".contrasts"), "Get each right in two kinds of voice")
  expect rising_and_dipping(tab) == ["Widest", "Bear", "Bear"]
  add_answers(tab, [attempt(21, :panda, 21)])
  expect rising_and_dipping(tab) == ["Widest", "Bear, Panda", "Bear"]
  add_answers(tab, [attempt(34, :chick, 34)])
  expect rising_and_dipping(tab) == ["Wide", "no voice yet", "no voice yet"]
}

test "neither the two middle voices nor the two high ones narrow a contrast" {
  tab = open_as(after_answers([attempt(32, :panda, 32), attempt(32, :fox, 32)]))
  expect rising_and_dipping(tab) == ["Widest", "Panda", "Panda"]
  add_answers(tab, [attempt(32, :rabbit, 32)])
  expect rising_and_dipping(tab) == ["Wide", "no voice yet", "no voice yet"]
  add_answers(tab, [attempt(32, :chick, 32), attempt(32, :rabbit, 32)])
  expect rising_and_dipping(tab) == ["Wide", "Chick", "Chick"]
}

test "a third kind of voice gets no seat, and isn't read out" {
  tab = open_as(after_answers([
    attempt(21, :chick, 21), attempt(21, :ox, 21), attempt(21, :fox, 21),
  ]))
  expect rising_and_dipping(tab) == ["Widest", "Chick, Ox", "no voice yet"]
}

// This was saved while any two voices counted, after Bear's 2–4, Ox's 2–1 and Bear's 3–1.
const saved_with_two_low_voices = """
  \{"history":[\{"written":\{"first":"rising","second":"falling"},"voice":"bear",
  "answer":\{"first":"rising","second":"falling"}},
  \{"written":\{"first":"rising","second":"level"},"voice":"ox",
  "answer":\{"first":"rising","second":"level"}},
  \{"written":\{"first":"dipping","second":"level"},"voice":"bear",
  "answer":\{"first":"dipping","second":"level"}}],"words_answered":3,"trainings":[
  \{"contrast":"level_rising","width":"natural","credits":[],"unforgiven":0},
  \{"contrast":"level_dipping","width":"natural","credits":[],"unforgiven":0},
  \{"contrast":"level_falling","width":"natural","credits":[],"unforgiven":0},
  \{"contrast":"rising_dipping","width":"widest","credits":[\{"tone":"rising","voice":"bear"},
  \{"tone":"rising","voice":"ox"},\{"tone":"dipping","voice":"bear"}],"unforgiven":0},
  \{"contrast":"rising_falling","width":"natural","credits":[],"unforgiven":0},
  \{"contrast":"dipping_falling","width":"natural","credits":[],"unforgiven":0}],
  "is_alternating":false}
  """

test "an older record opens as it was, and its two voices of one kind count as one" {
  tab = open_on(saved_with_two_low_voices)
  expect saved_student(tab).history
    == [attempt(24, :bear, 24), attempt(21, :ox, 21), attempt(31, :bear, 31)]
  expect tab.has_text(css(".leanings"), "In your last 3 words")
  expect rising_and_dipping(tab) == ["Widest", "Bear", "Bear"]
  add_answers(tab, [attempt(31, :chick, 31)])
  expect rising_and_dipping(tab) == ["Widest", "Bear", "Bear, Chick"]
  add_answers(tab, [attempt(21, :fox, 21)])
  expect rising_and_dipping(tab) == ["Wide", "no voice yet", "no voice yet"]
}

test "a contrast says when another one is keeping its tone wide" {
  tab = open_as(after_answers([
    attempt(24, :bear, 42), attempt(32, :fox, 32), attempt(32, :ox, 32),
  ]))
  expect tab.texts(css(".width"))[3..5] == ["Wide", "Widest"]
  expect tab.texts(css(".waiting")) == ["2 is still wider"]
  expect tab.count(css("li:nth-child(4) .reached")) == 1
  expect tab.count(css("li:nth-child(4) .reached:nth-child(2)")) == 1
}

test "a tone that's being kept wide earns nothing for the narrower contrast" {
  tab = open_as(after_answers([
    attempt(24, :bear, 42), attempt(32, :fox, 32), attempt(32, :ox, 32),
  ]))
  tab.click("Go on with round 1")
  while not [12, 21, 22, 24, 32, 42].has(tones_heard()) {
    answer(tab, tones_heard())
    go_on(tab)
  }

  answer(tab, tones_heard())
  trainings = saved_student(tab).trainings
  expect trainings[3].voices_for(:rising).is_empty()
  expect trainings[4].credits.filter(it => it.tone == :rising).map(it => it.voice)
    == [:fox, :ox, last_sound().voice]
}

test "the rising tone that's played narrows just as the page says" {
  tab = start()
  var heard = Map<Text, Text>()
  while not heard.has("Natural") {
    if tones_heard() / 10 == 2 {
      heard[tab.texts(css(".width"))[3]] = semitones_covered(0).to_fixed(0)
    }

    answer(tab, tones_heard())
    go_on(tab)
  }

  expect heard.map((width, span) => "{width} {span}")
    == ["Widest 9", "Wide 8", "Near natural 7", "Natural 6"]
  expect tab.is_visible("Following the shape")
}

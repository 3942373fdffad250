// One word of the drill, from hearing it to its marks.
import test_tabs { css, open_tab, role, wait }
import ../helpers { FakeFonts, answer, go_on, pick, saved_student, skip_to, start }
import ../parts/fonts { Fonts }
import ../sound/helpers as sound { FakeSpeaker, last_sound, tones_heard }
import ../sound/speaker { Speaker }

with test_tabs, Speaker = FakeSpeaker {}, Fonts = FakeFonts {}

test "the curves and the word stay hidden until both tones are picked and checked" {
  tab = start()
  expect tab.is_disabled("Check")
  pick(tab, :second, :level)
  expect tab.is_disabled("Check")
  pick(tab, :first, :level)
  expect tab.count(css(".curve, .trace, .pinyin")) == 0
  tab.click("Check")
  expect tab.count(css(".curve")) == 2 and tab.count(css(".pinyin")) == 2
  go_on(tab)
  expect tab.count(css(".curve, .trace, .pinyin, .picker [aria-pressed=true]")) == 0
}

test "each syllable gets its own mark, for the last tone that was picked" {
  set_time_limit(120s)
  tab = start()
  skip_to(tab, 42)
  pick(tab, :first, :level)
  answer(tab, 43)
  expect tab.texts(css(".result"))
    == ["Right Hummed as 4, falling", "Missed Hummed as 2, rising You picked 3, dipping"]
  expect ["wèn tí", "dà xué", "lǜ chá", "tài yáng"].has(tab.texts(css(".pinyin")).join(" "))
}

test "the curves show what was hummed, and the mistaken pick" {
  tab = start()
  skip_to(tab, 41)
  answer(tab, 11)
  falling = tab.attribute(css(".syllable:first-child .curve"), "d") else ""
  expect falling.starts_with("M 45.0 -50.0 L") and falling.ends_with("L 255.0 51.0")
  level = tab.attribute(css(".syllable:last-child .curve"), "d") else ""
  expect level.starts_with("M 45.0 -40.0 L") and level.ends_with("L 255.0 -40.0")
  expect tab.attribute(css(".mistaken"), "d") == level
  expect tab.count(css(".syllable:first-child .mistaken")) == 1
}

test "a mistaken pick is drawn at its own tone's width" {
  tab = start()

  // For a new student, a dip is at its widest and a fall is natural.
  is_exaggerated = each(true, false)
  while (tones_heard() / 10 is 2 | 3) != is_exaggerated {
    tab.reload()
    tab.click("Start listening")
  }

  answer(tab, if is_exaggerated { 41 } else { 31 })
  path = tab.attribute(css(".syllable:first-child .mistaken"), "d") else ""
  expect path.starts_with(if is_exaggerated { "M 45.0 -50.0 L" } else { "M 45.0 15.9 L" })
}

test "the voice that's shown is the one that hums, and it changes with each word" {
  tab = start()
  for _ in 0..8 {
    (voice, heard) = (last_sound().voice, last_sound())
    expect tab.texts(css(".featured")) == [voice.label]
    tab.click("Hear it again")
    expect last_sound() == heard
    answer(tab, 11)
    go_on(tab)
    expect last_sound().voice != voice
  }
}

test "a 3–3 word is hummed as 2–3, and either reading is marked right" {
  set_time_limit(120s)
  reading = each(23, 33)
  tab = start()
  var meanings = List<Text>()
  while not meanings.any(it => ["“hello”", "“fruit”", "“umbrella”", "“tiger”"].has(it)) {
    if not meanings.is_empty() { go_on(tab) }
    skip_to(tab, 23)
    answer(tab, reading)
    expect tab.texts(css(".result strong")) == ["Right", "Right"]
    meanings = tab.texts(css(".meaning"))
  }

  expect tab.has_text(css(".remark"), "Two third tones in a row are said as a second and a third")
  expect not tab.is_visible("Hear your answer")
}

test "the word is shown in characters too, if the device can draw them" {
  has_font = each(true, false)
  Fonts.has_chinese.answer_next(has_font)
  tab = start()
  skip_to(tab, 22)
  answer(tab, 22)
  words = [
    ("学习", "xuéxí “to study”"),
    ("银行", "yínháng “bank”"),
    ("足球", "zúqiú “soccer”"),
    ("红茶", "hóngchá “black tea”"),
  ]
  shown = tab.texts(css(".word span")).join(" ")
  expect words.any(
    ((characters, rest)) => shown == if has_font { "{characters} {rest}" } else { rest }
  )
}

test "a missed word can be compared with the answer, and heard in a distant voice" {
  tab = start()
  skip_to(tab, 24)
  voice = last_sound().voice
  answer(tab, 31)
  tab.click("Hear your answer")
  expect tones_heard() == 31 and last_sound().voice == voice
  tab.click("Hear {voice.distant().label} hum it")
  expect tones_heard() == 24 and last_sound().voice == voice.distant()
  expect tab.texts(css(".featured")) == [voice.distant().label]
}

test "a double click on Check counts once, and doesn't skip the marks" {
  tab = start()
  pick(tab, :first, :level)
  pick(tab, :second, :level)
  tab.double_click("Check")
  expect tab.count(css(".result")) == 2
  expect saved_student(tab).words_answered == 1
}

test "a word that couldn't be played can't be answered until it has been" {
  is_first_word = each(true, false)
  tab = open_tab("/")
  if not is_first_word {
    tab.click("Start listening")
    answer(tab, 11)
  }

  Speaker.play.answer_next(each(:unavailable, :timed_out))
  tab.click(if is_first_word { "Start listening" } else { "Next word" })
  pick(tab, :first, :level)
  pick(tab, :second, :level)
  expect tab.is_disabled("Check")
  wait(3s)
  expect tab.is_visible(role(:alert)) and tab.is_disabled("Check")
  tab.click("Hear it again")
  expect not tab.is_visible(role(:alert)) and tab.is_enabled("Check")
}

// Had it begun there, Compare voices would have traced its curve. A fake can't begin late, so this
// one times out, which the page reports only if it's still waiting.
test "a word that hasn't begun yet is called off on leaving the drill, and stays unanswerable" {
  tab = open_tab("/")
  Speaker.play.answer_next(:timed_out)
  tab.click("Start listening")
  tab.click("Compare voices")
  wait(4s)
  expect not tab.is_visible(role(:alert))
  tab.click("Practice")
  pick(tab, :first, :level)
  pick(tab, :second, :level)
  expect tab.is_disabled("Check")
  tab.click("Hear it again")
  expect tab.is_enabled("Check")
}

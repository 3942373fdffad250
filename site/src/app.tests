import json
import test_tabs { css, open_tab, role, wait }
import ./helpers {
  FakeFonts, answer, answers, go_on, open_as, open_on, pick, saved_student, skip_to, start,
  store_record,
}
import ./rules/helpers as rules { after_answers, attempt }
import ./sound/helpers as sound { FakeSpeaker, last_sound, tones_heard }

with test_tabs, Speaker = FakeSpeaker {}, Fonts = FakeFonts {}

test "the curves and the word stay hidden until both tones are picked and checked" {
  tab = start()
  expect tab.is_disabled("Check")
  pick(tab, :second, :level)
  expect tab.is_disabled("Check")
  pick(tab, :first, :level)
  expect tab.count(css(".curve, .trace, .pinyin")) == 0
  tab.click("Check")
  expect tab.count(css(".curve")) == 2 and tab.count(css(".pinyin")) == 2
  go_on(tab)
  expect tab.count(css(".curve, .trace, .pinyin, .picker [aria-pressed=true]")) == 0
}

test "each syllable gets its own mark, for the last tone that was picked" {
  set_time_limit(120s)
  tab = start()
  skip_to(tab, 42)
  pick(tab, :first, :level)
  answer(tab, 43)
  expect tab.texts(css(".result"))
    == ["Right Hummed as 4, falling", "Missed Hummed as 2, rising You picked 3, dipping"]
  expect ["wèn tí", "dà xué", "lǜ chá", "tài yáng"].has(tab.texts(css(".pinyin")).join(" "))
}

test "the curves show what was hummed, and the mistaken pick" {
  tab = start()
  skip_to(tab, 41)
  answer(tab, 11)
  falling = tab.attribute(css(".syllable:first-child .curve"), "d") else ""
  expect falling.starts_with("M 45.0 -50.0 L") and falling.ends_with("L 255.0 51.0")
  level = tab.attribute(css(".syllable:last-child .curve"), "d") else ""
  expect level.starts_with("M 45.0 -40.0 L") and level.ends_with("L 255.0 -40.0")
  expect tab.attribute(css(".mistaken"), "d") == level
  expect tab.count(css(".syllable:first-child .mistaken")) == 1
}

test "a mistaken pick is drawn at its own tone's width" {
  tab = start()

  // For a new student, a dip is at its widest and a fall is natural.
  is_exaggerated = each(true, false)
  while (tones_heard() / 10 is 2 | 3) != is_exaggerated {
    tab.reload()
    tab.click("Start listening")
  }

  answer(tab, if is_exaggerated { 41 } else { 31 })
  path = tab.attribute(css(".syllable:first-child .mistaken"), "d") else ""
  expect path.starts_with(if is_exaggerated { "M 45.0 -50.0 L" } else { "M 45.0 15.9 L" })
}

test "the voice that's shown is the one that hums, and it changes with each word" {
  tab = start()
  for _ in 0..8 {
    (voice, heard) = (last_sound().voice, last_sound())
    expect tab.texts(css(".featured")) == [voice.label]
    tab.click("Hear it again")
    expect last_sound() == heard
    answer(tab, 11)
    go_on(tab)
    expect last_sound().voice != voice
  }
}

test "a 3–3 word is hummed as 2–3, and either reading is marked right" {
  set_time_limit(120s)
  reading = each(23, 33)
  tab = start()
  var meanings = List<Text>()
  while not meanings.any(it => ["“hello”", "“fruit”", "“umbrella”", "“tiger”"].has(it)) {
    if not meanings.is_empty() { go_on(tab) }
    skip_to(tab, 23)
    answer(tab, reading)
    expect tab.texts(css(".result strong")) == ["Right", "Right"]
    meanings = tab.texts(css(".meaning"))
  }

  expect tab.has_text(css(".remark"), "Two third tones in a row are said as a second and a third")
  expect not tab.is_visible("Hear your answer")
}

test "the word is shown in characters too, if the device can draw them" {
  has_font = each(true, false)
  Fonts.has_chinese.answer_next(has_font)
  tab = start()
  skip_to(tab, 22)
  answer(tab, 22)
  words = [
    ("学习", "xuéxí “to study”"),
    ("银行", "yínháng “bank”"),
    ("足球", "zúqiú “soccer”"),
    ("红茶", "hóngchá “black tea”"),
  ]
  shown = tab.texts(css(".word span")).join(" ")
  expect words.any(
    ((characters, rest)) => shown == if has_font { "{characters} {rest}" } else { rest }
  )
}

test "a missed word can be compared with the answer, and heard in a distant voice" {
  tab = start()
  skip_to(tab, 24)
  voice = last_sound().voice
  answer(tab, 31)
  tab.click("Hear your answer")
  expect tones_heard() == 31 and last_sound().voice == voice
  tab.click("Hear {voice.distant().label} hum it")
  expect tones_heard() == 24 and last_sound().voice == voice.distant()
  expect tab.texts(css(".featured")) == [voice.distant().label]
}

test "a double click on Check counts once, and doesn't skip the marks" {
  tab = start()
  pick(tab, :first, :level)
  pick(tab, :second, :level)
  tab.double_click("Check")
  expect tab.count(css(".result")) == 2
  expect saved_student(tab).words_answered == 1
}

test "a word that couldn't be played can't be answered until it has been" {
  is_first_word = each(true, false)
  tab = open_tab("/")
  if not is_first_word {
    tab.click("Start listening")
    answer(tab, 11)
  }

  Speaker.play.answer_next(each(:unavailable, :timed_out))
  tab.click(if is_first_word { "Start listening" } else { "Next word" })
  pick(tab, :first, :level)
  pick(tab, :second, :level)
  expect tab.is_disabled("Check")
  wait(3s)
  expect tab.is_visible(role(:alert)) and tab.is_disabled("Check")
  tab.click("Hear it again")
  expect not tab.is_visible(role(:alert)) and tab.is_enabled("Check")
}

// Had it begun there, Compare voices would have traced its curve. A fake can't begin late, so this
// one times out, which the page reports only if it's still waiting.
test "a word that hasn't begun yet is called off on leaving the drill, and stays unanswerable" {
  tab = open_tab("/")
  Speaker.play.answer_next(:timed_out)
  tab.click("Start listening")
  tab.click("Compare voices")
  wait(4s)
  expect not tab.is_visible(role(:alert))
  tab.click("Practice")
  pick(tab, :first, :level)
  pick(tab, :second, :level)
  expect tab.is_disabled("Check")
  tab.click("Hear it again")
  expect tab.is_enabled("Check")
}

test "two tabs add to one record, and a word that's gone stale is put away" {
  first = start()
  second = start()
  answer(second, 11)
  expect not first.is_visible("Check")
  first.click("Go on with round 1")
  answer(first, 22)
  expect answers(second) == ["1–1", "2–2"]
}

test "an answer costs a full record only its oldest word" {
  kept = List.filled(299, attempt(44, :fox, 44))
  tab = open_as(after_answers([attempt(11, :bear, 11)][..] + kept))
  tab.click("Go on with round 31")
  answer(tab, 12)
  learner = saved_student(tab)
  expect learner.words_answered == 301 and learner.history.size == 300
  expect learner.history[..299] == kept and learner.history[299].answer.numbers() == "1–2"
}

test "a record that can't be read is set aside, and the drill starts afresh" {
  tab = open_on(`{"trainings": []}`)
  tab.click("Start listening")
  answer(tab, 11)
  expect saved_student(tab).words_answered == 1
  expect tab.stored(:local, "student.unread") == `{"trainings": []}`
}

test "starting over erases a record that was set aside, once that's agreed to" {
  tab = open_on(`{"trainings": []}`)
  tab.click("Start listening")
  answer(tab, 11)
  for label in ["Your ear", "Start over", "Cancel"] { tab.click(label) }
  expect saved_student(tab).history.size == 1
  expect tab.stored(:local, "student.unread") == `{"trainings": []}`
  for label in ["Start over", "Erase"] { tab.click(label) }
  expect saved_student(tab).history.is_empty()
  expect tab.stored(:local, "student.unread") is none
}

// Each of these is a record that another tab, or another version of the page, may leave behind.
fn odd_records() -> List<Text> {
  saved = json.encode(after_answers([attempt(14, :bear, 41)]))
  with_new_field = saved.replace(`"words_answered"`, `"streak":1,"words_answered"`)
  [saved, with_new_field, saved.first_bytes(200), saved.replace("bear", "wolf")]
}

test "whatever was saved, and whenever, starting over leaves none of it in the browser" {
  set_time_limit(3m)
  is_full = each(false, true)
  tab = open_tab("/")
  tab.store(:local, "students", "This belongs to another page on the site.")
  for late in odd_records() {
    for earlier in odd_records() {
      store_record(tab, earlier)
      tab.click(css(".actions .primary"))
      for key in ["1", "1", "enter"] { tab.press(key) }
    }

    // This one comes while the question is open, so only erasing it could set it aside.
    for label in ["Your ear", "Start over"] { tab.click(label) }
    store_record(tab, late, is_heard: false)
    tab.set_storage_full(is_full)
    tab.click("Erase")
    expect tab.stored_keys(:local).filter(key => key != "student") == ["students"]
    expect saved_student(tab) == Student()
    tab.set_storage_full(false)
    tab.reload()
  }
}

test "the drill goes on when nothing can be saved" {
  tab = start()
  tab.set_storage_full(true)
  answer(tab, 11)
  go_on(tab)
  answer(tab, 11)
  expect tab.is_visible("Round 1 · Word 2 of 10")
}

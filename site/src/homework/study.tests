import json
import test_tabs { BrowserTab, css, open_tab, role, wait }
import ../helpers {
  FakeFonts, answer, answer_when_dealt, deal_again, entry, go_on, link_to, note, open_as, pick,
  saved_record, saved_student, store_record, store_student,
}
import ../parts/fonts { Fonts }
import ../rules/helpers as rules { answer_word, assigned, lesson_4, taking }
import ../rules/student { Student }
import ../rules/voices { Voice }
import ../sound/helpers as sound { FakeSpeaker, last_sound, tones_heard }
import ../sound/speaker { Speaker }

with test_tabs, Speaker = FakeSpeaker {}, Fonts = FakeFonts {}

fn take_lesson() -> BrowserTab {
  tab = open_tab(link_to(assigned("Lesson 4", "老师 lǎoshī = teacher\nni3 hao3 = hello\nlv4cha2")))
  tab.click("Take it")
  tab
}

// All the words of whatever is open.
fn shown(tab: BrowserTab) -> Text {
  tab.texts(css(".open-word .word span, .open-word .tones")).join("/")
}

// The heights at which each of the open word's curves begins and ends, in tens of cents downward.
fn curve_ends(tab: BrowserTab) -> List<Text> {
  List.filled_by(tab.count(css(".open-word .curve")), i => {
    path = tab.attribute(css(".open-word .staff:nth-child({i + 1}) .curve"), "d") else ""
    parts = path.words().list()
    "{parts[2]} to {parts[parts.size - 1]}"
  })
}

// Which of the open word's curves are being traced, counting from 1.
fn traced(tab: BrowserTab) -> List<Int> {
  [1, 2].filter(n => tab.count(css(".open-word .staff:nth-child({n}) .trace")) == 1)
}

fn lengths_heard() -> List<Int> { last_sound().glides.map(it => it.length_ms) }

test "a word is hummed at the student's widths, and opens with its meaning, tones and curves" {
  tab = take_lesson()
  expect shown(tab) == "" and tab.attribute(entry("lǎoshī"), "aria-expanded") == "false"
  match each("mouse", "enter", "space") {
    "mouse" => tab.click(entry("lǎoshī"))
    key => tab.press_in(entry("lǎoshī"), key)
  }

  expect last_sound().voice == :fox and tones_heard() == 31 and lengths_heard() == [620, 620]

  // The widest dip ends 193 cents above Fox's 201.7 Hz, and the level tone is 400 above.
  expect last_sound().glides.map(it => it.hertz[32].round()) == [226.0, 254.0]
  expect shown(tab) == "3–1/老师/lǎoshī/“teacher”"
  expect curve_ends(tab) == ["15.9 to -19.3", "-40.0 to -40.0"]
  expect tab.attribute(entry("lǎoshī"), "aria-expanded") == "true"
}

test "every press takes the next voice and cuts off the last, and none changes the record" {
  tab = take_lesson()
  record = saved_record(tab)

  // The four tones on the first screen take their own turns.
  tab.click("Hear tone 1")
  for voice in [Voice.fox, :bear, :rabbit, :ox, :chick, :panda, :fox] {
    tab.click(entry("lǎoshī"))
    expect last_sound().voice == voice and tones_heard() == 31
    expect shown(tab) == "3–1/老师/lǎoshī/“teacher”"
  }

  tab.click(entry("nǐhǎo"))
  expect last_sound().voice == :bear and tones_heard() == 23
  expect shown(tab) == "3–3, hummed as 2–3/nǐhǎo/“hello”"
  expect curve_ends(tab) == ["20.8 to -67.2", "15.9 to -19.3"]

  hushes = Speaker.hush.calls.size
  tab.click(entry("lǜchá"))
  expect Speaker.hush.calls.size == hushes + 1
  expect last_sound().voice == :rabbit and tones_heard() == 42 and shown(tab) == "4–2/lǜchá"

  expect saved_record(tab) == record and tab.stored_keys(:local) == ["student"]
  expect tab.count(css(".homework .seat")) == 6
  expect note(tab).contains("0 of 3 passed, in 0 words since I took it")
  tab.reload()
  expect shown(tab) == ""
  tab.click(entry("nǐhǎo"))
  expect last_sound().voice == :fox
}

// After 29 words, they've narrowed every contrast and passed lǎoshī.
fn natural_student() -> Student {
  var student = taking(lesson_4())
  for i in 0..29 {
    (spelling, tones) = if i < 2 { ("lǎoshī", 31) } else { ("Chángchéng", 22) }
    voice = if i % 2 == 0 { Voice.bear } else { :chick }
    if i % 4 < 2 {
      answer_word(edit student, spelling, voice, tones)
    } else {
      answer_word(edit student, "huǒchē", voice, 31)
    }
  }

  student
}

test "a passed word can be studied beside the tenth word's marks, and stays open until Close" {
  tab = open_as(natural_student())
  tab.click("Go on with round 3")
  answer(tab, tones_heard())
  (was, marks) = (saved_student(tab), tab.texts(css(".mark")))
  expect was.trainings.all(it => it.width == :natural) and marks.size == 2

  tab.click(entry("lǎoshī"))
  expect tones_heard() == 31 and lengths_heard() == [400, 400]
  expect curve_ends(tab) == ["24.0 to 2.0", "-40.0 to -40.0"]
  expect tab.name_of(css(".homework li:first-child .standing")) == "Passed"
  expect saved_student(tab) == was and tab.texts(css(".mark")) == marks
  tab.click("Finish the round")
  expect shown(tab) == "3–1/老師/lǎoshī/“tutor”"
  tab.click("Close")
  expect shown(tab) == "" and tab.is_focused(entry("lǎoshī"))
}

test "an open word is redrawn when the widths change, and outlasts answers and other screens" {
  tab = open_as(taking(lesson_4()))
  tab.click(entry("lǎoshī"))
  expect curve_ends(tab)[0] == "15.9 to -19.3"
  store_student(tab, natural_student())
  expect curve_ends(tab)[0] == "24.0 to 2.0"
  tab.click("Go on with round 3")
  answer(tab, 11)
  go_on(tab)
  for label in ["Compare voices", "Practice"] { tab.click(label) }
  expect shown(tab) == "3–1/老師/lǎoshī/“tutor”"
  tab.click(entry("lǎoshī"))
  expect last_sound().voice == :bear
}

test "a word opens even if the sound fails, and the next press tries again" {
  tab = take_lesson()
  is_cutting_in = each(false, true)
  if is_cutting_in { tab.click(entry("nǐhǎo")) }
  Speaker.play.answer_next(:unavailable)
  tab.click(entry("lǜchá"))
  wait(300ms)
  expect shown(tab) == "4–2/lǜchá" and tab.has_text(role(:alert), "wouldn’t play the sound")
  expect tab.count(css(".trace")) == 0
  tab.click(entry("lǜchá"))
  wait(300ms)
  expect traced(tab) == [1]
  expect last_sound().voice == if is_cutting_in { Voice.rabbit } else { :bear }
  expect tones_heard() == 42 and not tab.is_visible(role(:alert))
}

type Ending = dropped | replaced | erased | dropped_elsewhere | replaced_elsewhere

test "a word closes for good when its homework goes, even if the next has that word too" {
  tab = open_as(taking(lesson_4()))
  lesson_5 = assigned("Lesson 5", "lǎoshī")
  tab.click(entry("lǎoshī"))
  match each(Ending.all) {
    :dropped => for label in ["Drop homework", "Drop it"] { tab.click(label) }
    :erased => for label in ["Your ear", "Start over", "Erase", "Practice"] { tab.click(label) }
    :dropped_elsewhere => store_student(tab, Student())
    :replaced_elsewhere => store_student(tab, taking(lesson_5))
    :replaced => {
      tab.visit(link_to(lesson_5))
      tab.click("Take it")
    }
  }

  expect shown(tab) == ""
  tab.visit(link_to(lesson_4()))
  tab.click("Take it")
  expect shown(tab) == ""

  // The page hasn't been reloaded, so the voices go on.
  tab.click(entry("lǎoshī"))
  expect last_sound().voice == :bear
}

test "a word stays open if a link is declined, and follows another version of its homework" {
  tab = open_as(taking(lesson_4()))
  tab.click(entry("lǎoshī"))
  tab.visit(link_to(assigned("Lesson 5", "xuéshēng")))
  tab.click("Not now")
  expect shown(tab) == "3–1/老師/lǎoshī/“tutor”"
  tab.visit(link_to(assigned("Lesson 4", "lǜchá\nnǐhǎo\n老师 Lǎoshī = teacher")))
  tab.click("Take it")
  expect shown(tab) == "3–1/老师/Lǎoshī/“teacher”"
}

test "each curve is traced while its syllable sounds, and a press starts that again" {
  tab = take_lesson()
  tab.click(entry(each("lǎoshī", "nǐhǎo")))
  wait(900ms)
  expect traced(tab) == [2]
  tab.click(entry("lǎoshī"))

  // The syllables sound from 80 to 700 ms, and from 810 to 1,430.
  timeline: List<(Int, List<Int>)> = [
    (70, []),
    (90, [1]),
    (690, [1]),
    (710, []),
    (800, []),
    (820, [2]),
    (1420, [2]),
    (1440, []),
  ]
  var now = 0
  for (moment, curves) in timeline {
    wait(Duration.from_ms(moment - now))
    now = moment
    expect traced(tab) == curves and tab.count(css(".trace")) == curves.size
    if not curves.is_empty() {
      expect (tab.attribute(css(".trace"), "style") else "").contains("620ms")
    }
  }
}

test "an open word gives no sign of the drill's word, even one with its tones and voice" {
  set_time_limit(120s)
  records = [natural_student(), taking(lesson_4())].map(it => json.encode(it))
  tab = open_as(taking(lesson_4()))
  tab.click(entry("lǎoshī"))
  var screens = Set<Text>()
  for is_alike in [true, false] {
    loop {
      // `deal_again` would drop the homework for a moment, and so close the word.
      for record in records { store_record(tab, record) }
      tab.click("Start listening")
      if last_sound().voice == :fox and (tones_heard() == 31) == is_alike { break }
    }

    for step in 0..4 {
      if step == 2 { tab.click("Hear it again") }
      wait(500ms)
      expect tab.count(css(".sounding")) == 1 and tab.count(css(".trace, .faint")) == 0
      screens.add(tab.screen())
    }
  }

  expect screens.size == 1 and shown(tab) == "3–1/老師/lǎoshī/“tutor”"
}

test "the drill's word cuts off the panel's, and takes over none of its tracing" {
  tab = take_lesson()
  tab.click(entry("lǎoshī"))
  wait(200ms)
  expect traced(tab) == [1]
  tab.click("Start listening")
  for _ in 0..8 {
    expect traced(tab).is_empty()
    wait(200ms)
  }
}

test "the panel's word cuts off the drill's, which keeps its picks and can still be answered" {
  tab = take_lesson()
  tab.click("Start listening")
  dealt = last_sound()
  pick(tab, :first, :falling)
  wait(200ms)
  expect tab.count(css(".sounding")) == 1
  tab.click(entry("nǐhǎo"))
  wait(200ms)
  expect traced(tab) == [1] and tab.count(css(".stage .sounding, .stage .curve")) == 0
  tab.press("r")
  expect last_sound() == dealt
  for key in ["1", "enter"] { tab.press(key) }
  expect saved_student(tab).history.map(it => (it.voice, it.answer.numbers()))
    == [(dealt.voice, "4–1")]
}

test "a checked word and the open one are each traced only by their own sound" {
  tab = open_as(taking(lesson_4()))
  answer_when_dealt(tab, "lǎoshī", 31)
  tab.click(entry("lǎoshī"))
  wait(200ms)
  expect tab.count(css(".stage .trace")) == 0 and traced(tab) == [1]
  tab.click("Hear it again")
  wait(200ms)
  expect tab.count(css(".stage .trace")) == 1 and traced(tab).is_empty() and shown(tab) != ""
}

// A fake can't begin late, so the drill's word times out, which is reported only if it's awaited.
test "a drill's word that's still waiting is called off, and isn't heard by studying in any voice" {
  tab = open_as(taking(assigned("Lesson 4", "lǎoshī")))
  record = saved_record(tab)
  loop {
    Speaker.play.answer_next(:timed_out)
    deal_again(tab, record)
    if tones_heard() == 31 { break }
  }

  for key in ["3", "1"] { tab.press(key) }
  for _ in Voice.all { tab.click(entry("lǎoshī")) }
  wait(4s)
  expect tab.is_disabled("Check") and not tab.is_visible(role(:alert))
  tab.click("Hear it again")
  expect tab.is_enabled("Check")
}

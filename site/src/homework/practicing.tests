import test_tabs { css }
import ../helpers {
  FakeFonts, answer, answer_when_dealt, deal_again, open_as, saved_record, saved_student,
}
import ../parts/fonts { Fonts }
import ../rules/helpers as rules { answer_word, assigned, lesson_4, taking }
import ../rules/voices { Voice }
import ../sound/helpers as sound { FakeSpeaker, last_sound, tones_heard }
import ../sound/speaker { Speaker }

with test_tabs, Speaker = FakeSpeaker {}, Fonts = FakeFonts {}

test "a homework word is labeled after Check, with the tutor's characters and meaning" {
  (line, spelling, tones, shown) = each(
    (`就是 jiu4shi4 = to be = 是, "is"`, "jiùshì", 44, `就是/jiùshì/“to be = 是, "is"”`),
    ("Xi1an1", "Xī'ān", 11, "Xī'ān"),
  )
  tab = open_as(taking(assigned("Lesson 4", line)))
  answer_when_dealt(tab, spelling, tones)
  expect tab.texts(css(".result strong")) == ["Right", "Right"]
  expect tab.texts(css(".homework-label")) == ["Homework"]
  expect tab.texts(css(".remark .word span")).join("/") == shown
}

test "one of the page's own words counts and is labeled just if it's in the homework" {
  set_time_limit(120s)
  (spelling, shown, counted) =
    each(("lǎoshī", "Homework/老師/lǎoshī/“tutor”", 3), ("huǒchē", "火车/huǒchē/“train”", 2))

  // Once it's passed, lǎoshī can only come from the page's own list.
  var student = taking(lesson_4())
  for voice in [Voice.bear, :chick] { answer_word(edit student, "lǎoshī", voice, 31) }
  tab = open_as(student)
  answer_when_dealt(tab, spelling, 31)
  expect tab.texts(css(".homework-label, .remark .word span")).join("/") == shown
  homework = saved_student(tab).homework else panic("there's none")
  expect homework.tallies.map(it => it.right) == [counted, 0, 0] and homework.words_since == 3
}

test "until Check, the page looks the same whichever word is playing, homework or not" {
  set_time_limit(120s)
  tab = open_as(taking(assigned("Lesson 4", "jiùshì = just\nXī'ān\nxuéshēng\nlǎoshī")))
  record = saved_record(tab)
  var screens = Set<Text>(), labeled = Set<Text>(), unlabeled = Set<Text>()
  while labeled.size < 3 or unlabeled.size < 3 {
    deal_again(tab, record)
    if last_sound().voice != :fox { continue }
    screens.add(tab.screen())
    answer(tab, tones_heard())
    spelling = tab.texts(css(".remark .spelling"))[0]
    if tab.is_visible(css(".homework-label")) {
      labeled.add(spelling)
    } else {
      unlabeled.add(spelling)
    }
  }

  expect screens.size == 1
}

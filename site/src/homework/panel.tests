import test_tabs { BrowserTab, css }
import ../helpers { FakeFonts, answer_when_dealt, link_to, open_as, saved_student, store_student }
import ../parts/fonts { Fonts }
import ../rules/helpers as rules {
  after_answers, answer_word, assigned, attempt, lesson_4, taking, times,
}
import ../sound/helpers as sound { FakeSpeaker }
import ../sound/speaker { Speaker }

with test_tabs, Speaker = FakeSpeaker {}, Fonts = FakeFonts {}

const no_voice = "Right in: no voice yet"

fn standings(tab: BrowserTab) -> List<Text> {
  List.filled_by(tab.count(css(".homework li")), i => {
    tab.name_of(css(".homework li:nth-child({i + 1}) .standing"))
  })
}

test "homework begins with empty seats, whatever was answered before, and its link keeps progress" {
  tab = open_as(
    after_answers(
      times(23, [attempt(44, :fox, 44)]) + [attempt(31, :bear, 31), attempt(31, :chick, 31)]
    )
  )
  expect not tab.is_visible(css(".homework"))
  tab.visit(link_to(lesson_4()))
  tab.click("Take it")
  expect tab.texts(css(".homework .title, .score, .assigned"))
    == ["Lesson 4", "0 of 3 passed", "lǎoshī", "nǐhǎo", "lǜchá"]
  expect standings(tab) == [no_voice, no_voice, no_voice] and tab.count(css(".homework .seat")) == 6
  expect tab.has_text(css(".advice"), "two kinds of voice (low, middle or high), with no miss")

  answer_when_dealt(tab, "lǜchá", 42, voice: :ox)
  answer_when_dealt(tab, "lǜchá", 42, voice: :panda)
  tab.visit(link_to(lesson_4()))
  expect tab.texts(css(".score")) == ["1 of 3 passed"] and tab.is_visible("Next word")
  expect standings(tab) == [no_voice, no_voice, "Passed"]
}

test "a word's seat has its first voice, is emptied by a miss, and goes when it's passed" {
  set_time_limit(120s)
  tab = open_as(taking(lesson_4()))
  answer_when_dealt(tab, "lǎoshī", 31, voice: :bear)
  answer_when_dealt(tab, "lǎoshī", 31, voice: :ox)
  expect standings(tab) == ["Right in: Bear", no_voice, no_voice]
  expect tab.count(css(".homework .bear")) == 1 and tab.count(css(".homework .seat")) == 5
  answer_when_dealt(tab, "lǎoshī", 21, voice: :chick)
  expect standings(tab)[0] == no_voice
  answer_when_dealt(tab, "lǎoshī", 31, voice: :rabbit)
  expect standings(tab)[0] == "Right in: Rabbit" and tab.texts(css(".score")) == ["0 of 3 passed"]
  answer_when_dealt(tab, "lǎoshī", 31, voice: :panda)
  expect standings(tab)[0] == "Passed" and tab.count(css(".homework .seat")) == 4
  answer_when_dealt(tab, "lǎoshī", 34)
  tab.reload()
  expect standings(tab)[0] == "Passed" and tab.texts(css(".score")) == ["1 of 3 passed"]
}

test "the page announces when the last word is passed" {
  var student = taking(assigned("Lesson 5", "jiùshì\nXī'ān"))
  for spelling in ["jiùshì", "Xī'ān"] {
    answer_word(edit student, spelling, :bear, if spelling == "jiùshì" { 44 } else { 11 })
  }

  tab = open_as(student)
  news = "You’ve passed the last word of “Lesson 5”."
  answer_when_dealt(tab, "jiùshì", 44, voice: :chick)
  expect not tab.has_text(css("body"), news)
  answer_when_dealt(tab, "Xī'ān", 11, voice: :fox)
  expect tab.has_text(css(".toasts"), news)
  expect tab.texts(css(".score, .advice"))
    == ["2 of 2 passed", "That’s all of them. Go to “Your ear” to copy a note for your tutor."]
}

test "dropping homework asks first, and keeps the answers and the widths" {
  var student = taking(lesson_4())
  for _ in 0..2 { answer_word(edit student, "lǎoshī", :bear, 34) }
  tab = open_as(student)
  for label in ["Go on with round 1", "Drop homework", "Cancel"] { tab.click(label) }
  expect saved_student(tab) == student and tab.is_visible("Check") and tab.is_visible("Lesson 4")
  for label in ["Drop homework", "Drop it"] { tab.click(label) }
  now = saved_student(tab)
  expect now.homework is none
    and now.history == student.history
    and now.trainings == student.trainings
  expect not tab.is_visible(css(".homework")) and tab.is_visible("Go on with round 1")
}

test "agreeing to drop one homework doesn't drop another that a second tab has just taken" {
  tab = open_as(taking(lesson_4()))
  tab.click("Drop homework")
  other = taking(assigned("Lesson 5", "xuéshēng"))
  store_student(tab, other, is_heard: each(true, false))
  tab.click("Drop it")
  expect saved_student(tab) == other and tab.is_visible("Lesson 5")
}

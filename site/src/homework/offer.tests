import test_tabs { BrowserTab, css, open_tab, role }
import ../helpers {
  FakeFonts, answer, link_to, open_as, picked, saved_record, saved_student, start, store_student,
  type_homework,
}
import ../parts/fonts { Fonts }
import ../rules/helpers as rules {
  after_answers, answer_word, assigned, attempt, lesson_4, made_up_lines, taking, times,
}
import ../rules/homework { Homework }
import ../rules/student { Student }
import ../rules/voices { Voice }
import ../sound/helpers as sound { FakeSpeaker }
import ../sound/speaker { Speaker }

with test_tabs, Speaker = FakeSpeaker {}, Fonts = FakeFonts {}

fn with_one_passed() -> Student {
  var student = taking(lesson_4())
  answer_word(edit student, "lǎoshī", :bear, 31)
  answer_word(edit student, "lǎoshī", :chick, 31)
  student
}

// The tutor sets it in a browser of their own, and the student opens what they copied.
fn open_sent(title: Str, lines: Str) -> BrowserTab {
  tutor = open_tab("/", browser: "tutor")
  type_homework(tutor, title, lines)
  tutor.click("Copy the link")
  open_tab("/#{(tutor.copied() else "").cut('#').1 else ""}")
}

test "a title and a meaning reach the student as they were typed" {
  (title, meaning) = ("A&B #2: 100% <b>好</b>", `to be = 是, "is"`)
  tab = open_sent(title, "就是 jiu4shi4 = {meaning}")
  expect tab.texts(css(".offer h2, .offer .word span, .offer .reading"))
    == [title, "就是", "jiùshì", "“{meaning}”", "jiù shì 4–4"]
  expect tab.count(css(".effect")) == 0 and tab.stored_keys(:local).is_empty()
  tab.click("Take it")
  expect saved_student(tab).homework?.assignment == assigned(title, "就是 jiùshì = {meaning}")
  expect tab.address() == "/" and not tab.is_visible("Take it") and tab.count(css(".toast")) == 0
}

test "thirty words with meanings of 60 characters give a link that works" {
  (title, lines) = ("好".repeat(60), made_up_lines(30, meaning: "好".repeat(60)))
  tab = open_sent(title, lines)
  expect tab.count(css(".offer li")) == 30
  tab.click("Take it")
  expect saved_student(tab).homework == Homework(assigned(title, lines))
}

test "declining changes nothing, and taking keeps the answers and the widths" {
  tab = open_as(
    after_answers(
      [attempt(31, :bear, 31), attempt(31, :chick, 31)][..] + times(23, [attempt(14, :fox, 41)])
    )
  )
  (record, was) = (saved_record(tab), saved_student(tab))
  expect not (record else "").contains("homework")
  tab.visit(link_to(lesson_4()))
  if each(true, false) { tab.click("Not now") } else { tab.press("escape") }
  expect not tab.is_visible("Take it") and tab.address() == "/"
  expect saved_record(tab) == record

  tab.visit(link_to(lesson_4()))
  tab.click("Take it")
  now = saved_student(tab)
  expect now.homework == Homework(lesson_4())
  expect now.history == was.history and now.trainings == was.trainings
  tab.click("Go on with round 3")
  expect tab.is_visible("Round 3 · Word 6 of 10")
}

test "an unanswered word is dropped by taking homework, and not by declining or by keys" {
  tab = start()
  tab.visit(link_to(lesson_4()))
  for key in ["1", "1", "enter"] { tab.press(key) }
  tab.click("Not now")
  expect tab.is_visible("Check") and picked(tab).is_empty()
  expect tab.stored_keys(:local).is_empty()

  tab.click("Compare voices")
  tab.visit(link_to(lesson_4()))
  tab.click("Take it")
  expect tab.is_visible("Start listening") and not tab.is_visible("Check")
}

test "a link to the current homework just goes on with it" {
  open_as(with_one_passed()).close()
  tab = open_tab(link_to(lesson_4()))
  expect not tab.is_visible("Take it") and tab.address() == "/"
  expect tab.has_text(css(".toasts"), "You already have this homework")
  expect saved_student(tab) == with_one_passed()
}

test "a link to other homework warns that it replaces this, and starts from nothing" {
  tab = open_as(with_one_passed())
  lesson_5 = assigned("Lesson 5", "lǎoshī\nxuéshēng")
  tab.visit(link_to(lesson_5))
  expect tab.texts(css(".effect"))
    == ["This replaces “Lesson 4”, and your progress with it. Your answers are kept."]
  expect saved_student(tab) == with_one_passed()
  tab.click("Take it")
  expect saved_student(tab).homework == Homework(lesson_5)
}

test "a correction is asked about, and keeps the progress" {
  tab = open_as(with_one_passed())
  corrected = assigned("Lesson 4", "老师 lǎoshī = teacher\nnǐhǎo\nlǜchá")
  tab.visit(link_to(corrected))
  expect tab.texts(css(".effect"))
    == ["This is another version of your homework. Your progress is kept."]
  expect saved_student(tab) == with_one_passed()
  tab.click("Take it")
  expect saved_student(tab).homework?.assignment == corrected
  expect saved_student(tab).homework?.tallies == with_one_passed().homework?.tallies
}

test "homework that another tab has taken meanwhile isn't replaced without a warning" {
  tab = open_tab(link_to(assigned("Lesson 5", "xuéshēng")))
  is_heard = each(true, false)
  store_student(tab, with_one_passed(), is_heard: is_heard)
  if not is_heard { tab.click("Take it") }
  expect tab.has_text(css(".effect"), "This replaces “Lesson 4”")
  expect saved_student(tab) == with_one_passed()
  tab.click("Take it")
  expect saved_student(tab).homework?.assignment.title == "Lesson 5"
}

test "a link that's cut short anywhere says that it's damaged, and changes nothing" {
  tab = open_as(with_one_passed())
  whole = link_to(assigned("A&B #2: 100% <b>好</b>", `jiùshì = to be = 是, "is"` + "\nxuéshēng"))
  for size in 1..whole.size {
    tab.visit(whole[..size])
    expect not tab.is_visible("Take it")
    expect tab.is_visible(css(".damaged")) == (size >= "/#homework=".size)
  }

  expect saved_student(tab) == with_one_passed()
}

test "a student can practice as usual beside a damaged link, and dismiss it" {
  open_as(with_one_passed()).close()
  tab = open_tab(each("/#homework=gmwtPf", "/#homework=%", "/#homework=%ff%00"))
  expect tab.has_text(role(:alert), "This homework link is damaged")
  tab.click("Go on with round 1")
  answer(tab, 11)
  expect saved_student(tab).words_answered == 3
  tab.click("Dismiss")
  expect not tab.is_visible(role(:alert)) and tab.address() == "/" and tab.is_visible("Next word")
}

// No tutor can type this word now, but the link may have been sent.
test "an earlier link with pinyin among its characters still opens, and so does its progress" {
  sent =
    "/#homework=gmwtPfZITGVzc29uIDShBf8JjBDoRSV_wJCCJX_AkMBEfMBoTlgY6ICB5biIIGzHjm9zaMSr77yM5a2m55"
      + "SfQEZzaMSTbmdEeHXDqQ.32121f53"
  tab = open_tab(sent)
  expect tab.texts(css(".offer .word span")) == ["老师 lǎoshī，学生", "xuéshēng"]
  tab.click("Take it")
  var student = saved_student(tab)
  for voice in [Voice.bear, :chick] { answer_word(edit student, "xuéshēng", voice, 21) }
  store_student(tab, student)
  tab.visit(sent)
  tab.reload()
  expect tab.texts(css(".homework .score, .assigned")) == ["1 of 1 passed", "xuéshēng"]
  expect saved_student(tab) == student and tab.stored_keys(:local) == ["student"]
}

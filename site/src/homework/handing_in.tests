import json
import test_tabs { css, open_tab }
import ../helpers {
  FakeFonts, link_to, note, open_as, saved_record, saved_student, store_record, store_student,
}
import ../parts/fonts { Fonts }
import ../rules/helpers as rules { answer_word, assigned, lesson_4, taking }
import ../rules/student { Student }
import ../rules/voices { Voice }
import ../sound/helpers as sound { FakeSpeaker }
import ../sound/speaker { Speaker }

with test_tabs, Speaker = FakeSpeaker {}, Fonts = FakeFonts {}

fn after_ten_words() -> Student {
  answers: List<(Text, Voice, Int)> = [
    ("lǎoshī", :bear, 31), ("lǎoshī", :ox, 31), ("lǎoshī", :chick, 21), ("lǎoshī", :rabbit, 31),
    ("lǎoshī", :chick, 31), ("lǎoshī", :panda, 31), ("lǎoshī", :fox, 34),
    ("nǐhǎo", :bear, 23), ("píngguǒ", :rabbit, 23), ("nǐhǎo", :chick, 33),
  ]
  var student = taking(lesson_4())
  for (spelling, voice, answer) in answers { answer_word(edit student, spelling, voice, answer) }
  student
}

test "the note ends with each word of the homework, also after a reload and 300 more words" {
  (more, since) = each((0, "10 words"), (300, "310 words"))
  var student = after_ten_words()
  for i in 0..more { answer_word(edit student, "zàijiàn", Voice.all[i % 6], 44) }
  ending = """

    Homework "Lesson 4": 2 of 3 passed, in {since} since I took it
    lǎoshī 3–1: passed, right 5 of 7
    nǐhǎo 3–3: passed, right 2 of 2
    lǜchá 4–2: not yet, right 0 of 0
    """
  tab = open_as(student)
  with_homework = note(tab)
  tab.reload()
  expect note(tab) == with_homework

  // Dropping the homework takes just those lines out of it.
  for label in ["Practice", "Drop homework", "Drop it"] { tab.click(label) }
  expect with_homework == note(tab) + ending
}

test "the tables count a 3–3 homework word as 2–3" {
  tab = open_as(after_ten_words())
  tab.click("Your ear")
  expect tab.texts(css(".first .neighbors tbody tr"))[1..3]
    == ["2 · · 3 of 3 ·", "3 6 of 7 · as 2–3 ·"]
}

test "the note can be copied before the first answer, and has the tutor's spelling" {
  var student = taking(assigned("A&B \"2\"", "fang1an4\nXi1an1"))
  (is_answered, since, right) = each((false, "0 words", "0 of 0"), (true, "1 word", "1 of 1"))
  if is_answered { answer_word(edit student, "xī'ān", :bear, 11) }
  expect note(open_as(student)).ends_with("""
    Homework "A&B "2"": 0 of 2 passed, in {since} since I took it
    fāng'àn 1–4: not yet, right 0 of 0
    Xī'ān 1–1: not yet, right {right}
    """)
}

test "starting over leaves no homework in the browser, even before the first answer" {
  tab = open_tab(link_to(assigned("Lesson 5", "xuéshēng")))

  // This record can't be read, so taking the link sets it aside, with its homework.
  store_record(tab, json.encode(after_ten_words()).replace("bear", "wolf"))
  tab.click("Take it")
  expect (tab.stored(:local, "student.unread") else "").contains("Lesson 4")
  if each(true, false) { store_student(tab, after_ten_words()) }
  for label in ["Your ear", "Start over"] { tab.click(label) }
  expect tab.has_text(css("dialog"), "It erases your homework too.")
  tab.click("Erase")
  expect tab.stored_keys(:local) == ["student"] and tab.stored_keys(:session).is_empty()
  expect saved_record(tab) == json.encode(Student())
  tab.reload()
  expect not tab.is_visible(css(".homework, .offer")) and saved_student(tab).homework is none
}

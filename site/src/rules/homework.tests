import ./helpers { answer_word, assigned, lesson_4, taking }
import ./student { Student }
import ./tallies { Standing }
import ./voices { Voice }

fn homework_of(student: Student) -> Homework { student.homework else panic("there's none") }

fn standings(student: Student) -> List<Standing> {
  homework_of(student).tallies.map(it => it.standing)
}

test "a word is passed by two kinds of voice with no miss in between, and stays passed" {
  var student = taking(lesson_4())
  steps: List<(Voice, Int, Standing)> = [
    (:bear, 31, :seated(:bear)),
    (:ox, 31, :seated(:bear)),
    (:chick, 21, :unseated),
    (:rabbit, 31, :seated(:rabbit)),
    (:chick, 31, :seated(:rabbit)),
    (:panda, 31, :passed),
    (:fox, 34, :passed),
  ]
  for (voice, answer, standing) in steps {
    answer_word(edit student, "lǎoshī", voice, answer)
    expect standings(student) == [standing, :unseated, :unseated]
  }

  expect homework_of(student).tallies[0] == Tally { standing: :passed, right: 5, answered: 7 }
}

test "a miss on either syllable empties the count" {
  var student = taking(lesson_4())
  answer_word(edit student, "lǎoshī", :bear, 31)
  answer_word(edit student, "lǎoshī", :chick, each(21, 34))
  answer_word(edit student, "lǎoshī", :fox, 31)
  expect standings(student)[0] == :seated(:fox)
}

test "either reading of a 3–3 word is right, and a word that only sounds like it doesn't count" {
  var student = taking(lesson_4())
  answer_word(edit student, "nǐhǎo", :bear, 23)
  answer_word(edit student, each("píngguǒ", "shuǐguǒ", "níhǎo"), :rabbit, each(23, 11))
  expect standings(student) == [:unseated, :seated(:bear), :unseated]
  answer_word(edit student, "Nǐhǎo", :chick, 33)
  expect standings(student) == [:unseated, :passed, :unseated]
  expect homework_of(student).score() == "1 of 3 passed" and homework_of(student).words_since == 3
}

test "answers count only from when the homework was taken, even for a word of the last one" {
  var student = each(Student(), taking(lesson_4()))
  answer_word(edit student, "lǎoshī", :bear, 31)
  answer_word(edit student, "lǎoshī", :chick, 31)
  next = each(
    assigned("Lesson 5", "lǎoshī\nnǐhǎo\nlǜchá"),
    assigned("Lesson 4", "lǎoshī\nnǐhǎo"),
    assigned("Lesson 4", "lǎoshī\nnǐhǎo\nlǜchá\nXī'ān"),
  )
  student.take_homework(next)
  expect student.homework == Homework(next) and student.history.size == 2
}

test "a tutor's correction keeps each word's progress" {
  var student = taking(lesson_4())
  answer_word(edit student, "lǎoshī", :bear, 31)
  corrected = assigned("Lesson 4", "绿茶 lǜchá\nLǎoshī = teacher\nnǐhǎo")
  student.take_homework(corrected)
  expect homework_of(student).assignment == corrected and homework_of(student).words_since == 1
  expect standings(student) == [:unseated, :seated(:bear), :unseated]
}

test "a student with homework reads back as they were saved" (answers: List<(Voice, Bool)>) {
  var student = taking(lesson_4())
  for (voice, is_right) in answers {
    answer_word(edit student, "lǎoshī", voice, if is_right { 31 } else { 11 })
  }

  expect json.try_decode<Student>(json.encode(student)) == student
}

import ./assignments { Assignment }
import ./attempts { Attempt }
import ./drafts { Draft }
import ./student { Student }
import ./tones { Pair, Tone }
import ./voices { Voice }

// The tests write tones as a tutor would, so `pair(23)` is a second tone and then a third.
pub fn pair(digits: Int) -> Pair {
  Pair { first: Tone.all[digits / 10 - 1], second: Tone.all[digits % 10 - 1] }
}

pub fn attempt(written: Int, voice: Voice, answer: Int) -> Attempt {
  Attempt { written: pair(written), voice, answer: pair(answer) }
}

// The same words, so many times over.
pub fn times(count: Int, words: [Attempt]) -> List<Attempt> {
  List.filled_by(count * words.size, i => words[i % words.size])
}

// The student who has gone on to give these answers, each at the widths that they had by then.
pub fn after_answers(history: [Attempt], take student: Student = Student()) -> Student {
  for answered in history { student.record(answered, student.widths()) }
  student
}

// The homework that a tutor gets by typing these lines.
pub fn assigned(title: Str, lines: Str) -> Assignment {
  Draft(title, lines).assignment else panic("the draft has a problem")
}

// So many lines, each with a different word of the tones 4–4 that isn't among the page's own.
pub fn made_up_lines(count: Int, meaning: Str = "") -> Text {
  (initials, finals) = (["b", "p", "m", "d", "t", "n", "l", "zh"], ["a", "i", "u", "uang"])
  List.filled_by(count, i => "{initials[i / 4]}{finals[i % 4]}4 chuang4 = {meaning}").join("\n")
}

pub fn lesson_4() -> Assignment {
  assigned("Lesson 4", "老師 lǎoshī = tutor\nni3 hao3\nlv4cha2")
}

// As many words as there can be, each with the longest meaning.
pub fn long_lesson() -> Assignment {
  assigned("Lesson 4", made_up_lines(30, meaning: "W".repeat(60)))
}

pub fn taking(assignment: Assignment) -> Student {
  var student = Student()
  student.take_homework(assignment)
  student
}

// Records an answer to the word that's spelled so, as the drill would.
pub fn answer_word(edit student: Student, spelling: Str, voice: Voice, answer: Int) {
  word = assigned("Any", spelling).words[0]
  answered = Attempt { written: word.written, voice, answer: pair(answer) }
  student.record(answered, student.widths())
  student.count_for_homework(word, answered)
}

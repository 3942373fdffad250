// Words come in rounds of ten. A round is read off the student's record, so it outlasts a reload.
import ./attempts { Attempt }
import ./student { Student }

pub const round_size = 10

pub data Round { number: Int, attempts: List<Attempt> }

pub fn Round.is_over(self) -> Bool { @attempts.size == round_size }

// The round that the next word belongs to.
pub fn coming_round(student: Student) -> Round {
  Round {
    number: student.words_answered / round_size + 1,
    attempts: attempts.latest(student.history, student.words_answered % round_size),
  }
}

// The round that the last word belonged to.
pub fn latest_round(student: Student) -> Round {
  coming = coming_round(student)
  if coming.number == 1 or not coming.attempts.is_empty() { return coming }
  Round { number: coming.number - 1, attempts: attempts.latest(student.history, round_size) }
}

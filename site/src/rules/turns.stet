// A word that's in front of a student. It stays sealed until it's been heard and answered.
import random { Rng }
import ./attempts { Attempt }
import ./hum { Hum }
import ./picks { Picks }
import ./questions { Question }
import ./student { Student }
import ./tones { Pair }
import ./voices { Voice }

// The question is private, so no view can show it and nothing can mark or record it.
pub type Turn { question: Question, pub picks: Picks, pub readonly was_heard: Bool }

pub fn Turn.new(student: Student, edit rng: Rng) -> Turn {
  claim not result.was_heard and result.picks.first is none and result.picks.second is none
  claim questions.suits(result.question, student)

  Turn { question: questions.next_question(student, edit rng), picks: Picks {}, was_heard: false }
}

pub fn Turn.voice(self) -> Voice { @question.voice }

// This has the tones in it, so it's only for the loudspeaker.
pub fn Turn.hum(self) -> Hum { @question.hum() }

// Notes that a hum has begun to play. One that belongs to some other word doesn't count.
pub fn Turn.hear(edit self, played: Hum) {
  spec is_this_word =
    played == Hum(old @question.word.written, old @question.voice, old @question.widths)
  claim self == Turn { ..old self, was_heard: old @was_heard or is_this_word }

  if played == @hum() { @was_heard = true }
}

// An answer to a word that couldn't be played would be a guess, and mislead the drill.
pub fn Turn.can_check(self) -> Bool {
  claim result == (@was_heard and @picks.first is not none and @picks.second is not none)

  @was_heard and @picks.answer() is not none
}

pub fn Turn.check(self) -> Answered? {
  claim (result is not none) == @can_check()
  claim if result is some(answered) { answered.turn == self }

  if not @was_heard { return none }
  Answered { turn: self, answer: try @picks.answer() }
}

// A turn that's been checked, which is the only way to get at its word.
pub type Answered { turn: Turn, pub readonly answer: Pair }
  claim @turn.was_heard
  claim @turn.picks.first == @answer.first and @turn.picks.second == @answer.second

pub fn Answered.question(self) -> Question {
  // It's the word that was heard, in the same voice and widths.
  claim result.hum() == @turn.hum() and result.word == @turn.question.word

  @turn.question
}

pub fn Answered.attempt(self) -> Attempt {
  claim result.written == @turn.question.word.written and result.voice == @turn.question.voice
  claim result.answer == @answer

  @turn.question.attempt(@answer)
}

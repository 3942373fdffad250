// Chooses the next word, its voice, and how wide its tones are played.
import random { Rng }
import ./attempts { Attempt, Syllable }
import ./confusions { Context }
import ./everyday_words
import ./hum { Hum }
import ./marking
import ./pitch { Widths }
import ./student { Student }
import ./tones { Pair, Position }
import ./voices { Voice }
import ./words { Word }

// A slip makes its pair come up more often for this many words.
const words_weighed = 100

// Every pair has some weight, so that a student can't tell a word by what the drill is working on.
const base_weight = 3.0
const weight_per_width = 0.75
const weight_of_slips = 6.0

// Homework is never more than half the words, or a short list could be answered without listening.
const max_homework_tenths = 5

pub data Question { word: Word, voice: Voice, widths: Widths }

pub fn Question.hum(self) -> Hum { Hum(@word.written, @voice, @widths) }

pub fn Question.attempt(self, answer: Pair) -> Attempt {
  Attempt { written: @word.written, voice: @voice, answer }
}

pub fn next_question(student: Student, edit rng: Rng) -> Question {
  claim suits(result, student)

  // Only homework that isn't passed yet is dealt beside the page's own words.
  claim everyday_words.with_tones(result.word.written).has(result.word)
    or (student.homework is some(homework) and homework.is_left(result.word))

  word = homework_word(student, edit rng) else own_word(student, edit rng)
  earlier = student.history.map(attempt => attempt.voice)
  voice = voices.next_voice(earlier, student.is_alternating, edit rng)
  Question { word, voice, widths: student.widths() }
}

// It has the student's widths and a new voice, from the other end if the voices are alternating.
pub spec fn suits(question: Question, student: Student) -> Bool {
  last = student.history.last()?.voice
  height = question.voice.height
  question.widths == student.widths()
    and last != some(question.voice)
    and if student.is_alternating { height != :middle and last?.height != some(height) }
}

// Each word that isn't passed yet adds a tenth to the chance of dealing one of them.
fn homework_word(student: Student, edit rng: Rng) -> Word? {
  claim if result is some(word) {
    student.homework is some(homework) and homework.is_left(word)
  }

  left = (try student.homework).words_left()
  if rng.below(10) >= min(left.size, max_homework_tenths) { return none }
  left[rng.below(left.size)]
}

fn own_word(student: Student, edit rng: Rng) -> Word {
  written = next_pair(student, edit rng)
  rng.choice(everyday_words.with_tones(written)) else panic("every pair has words")
}

fn next_pair(student: Student, edit rng: Rng) -> Pair {
  syllables = attempts.syllables_of(attempts.latest(student.history, words_weighed))
  widths = student.widths()
  weights = tones.all_pairs.map(written => weight(written, syllables, widths))
  tones.all_pairs[rng.weighted(weights) else panic("every pair has some weight")]
}

// A pair comes up more if its tones are exaggerated, or have been missed beside each other.
fn weight(written: Pair, syllables: [Syllable], widths: Widths) -> F64 {
  spoken = written.spoken()
  total = base_weight + Position.all.sum(position => {
    (heard, neighbor) = (spoken.at(position), spoken.at(position.other()))
    score = confusions.score_in(syllables, Context { position, heard, neighbor })
    slips = F64(score.total - score.right) / F64(score.total + 1)
    weight_per_width * F64(Int(widths.of(heard))) + weight_of_slips * slips
  })

  // The pairs 2–3 and 3–3 are one sound, so they share its weight.
  if marking.has_two_readings(written) { total / 2.0 } else { total }
}

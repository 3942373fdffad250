// All that the drill has learned about a student. This is what's saved.
import json { Json }
import ./assignments { Assignment }
import ./attempts { Attempt }
import ./contrasts { Contrast, Training, learns }
import ./homework { Homework }
import ./listening { Verdict }
import ./pitch { Width, Widths }
import ./tones { Height, Tone }
import ./words { Word }

pub const words_remembered = 300

pub type Student {
  // The latest words, oldest first.
  pub readonly history: List<Attempt> = [],
  pub readonly words_answered: Size = 0,
  pub readonly trainings: [Training; 6],
  // Whether low and high voices take turns.
  pub readonly is_alternating: Bool = false,
  pub readonly homework: Homework? = none,
}

pub Student is Json

pub fn Student.new() -> Student {
  claim every i in 0..6 { result.trainings[i] == Training(Contrast.all[i]) }
  claim result.history.is_empty() and result.words_answered == 0 and not result.is_alternating
  claim result.homework is none

  Student {
    trainings: [
      Training(:level_rising),
      Training(:level_dipping),
      Training(:level_falling),
      Training(:rising_dipping),
      Training(:rising_falling),
      Training(:dipping_falling),
    ],
  }
}

pub fn Student.verdict(self) -> Verdict { listening.evidence(@history).verdict() }

// Learns from a word that was hummed at the widths `played`.
pub fn Student.record(edit self, attempt: Attempt, played: Widths) {
  // The word joins the history, and only the oldest of 300 makes way for it.
  spec earlier = old @history
  claim @history == earlier[if earlier.size < 300 { 0 } else { 1 }..] + [attempt]
  claim @words_answered == old @words_answered + 1
  claim @homework == old @homework

  // Going by height starts the voices alternating, and only following the shape stops them.
  claim @is_alternating == match listening.evidence(@history).verdict() {
    :height => true
    :shape => false
    else => old @is_alternating
  }

  claim every i in 0..6 {
    learns_word(old @trainings[i], @trainings[i], attempt, played)
  }

  claim every i in 0..6 {
    word_narrows_fairly(old @trainings[i], @trainings[i], attempt, played)
  }

  claim every i in 0..6 {
    needs_another_kind(old @trainings[i], @trainings[i], attempt)
  }

  claim every i in 0..6 {
    costs_a_step_a_slip(old @trainings[i], @trainings[i], attempt)
  }

  for edit training in @trainings { train(edit training, attempt, played) }
  if @history.size >= words_remembered { _ = @history.remove(0) }
  @history.push(attempt)
  @words_answered += 1

  verdict = @verdict()
  if verdict is :height | :shape { @is_alternating = verdict == :height }
}

fn train(edit training: Training, attempt: Attempt, played: Widths) {
  claim learns_word(old training, training, attempt, played)
  claim word_narrows_fairly(old training, training, attempt, played)
  claim needs_another_kind(old training, training, attempt)
  claim costs_a_step_a_slip(old training, training, attempt)

  (first, second) = (attempt.syllable(:first), attempt.syllable(:second))
  began = training.width
  training.record(first, played.of(first.heard), began)
  training.record(second, played.of(second.heard), began)
}

// A contrast learns from the first syllable and then the second, each at its own tone's width.
spec fn learns_word(was: Training, now: Training, attempt: Attempt, played: Widths) -> Bool {
  hummed = attempt.written.spoken()
  any between: Training {
    learns(was, between, attempt.syllable(:first), played.of(hummed.first), was.width)
      and learns(between, now, attempt.syllable(:second), played.of(hummed.second), was.width)
  }
}

// Rule 8, for a whole word. A contrast narrows only if this word's answers complete two kinds of
// voice for each of its tones. Then it does narrow, unless the word also mixes them up.
spec fn word_narrows_fairly(
  was: Training,
  now: Training,
  attempt: Attempt,
  played: Widths,
) -> Bool {
  (first, second) = (attempt.syllable(:first), attempt.syllable(:second))
  earned =
    was.earnings(first, played.of(first.heard)) + was.earnings(second, played.of(second.heard))
  is_due = not earned.is_empty() and was.contrast.is_mastered_by(was.credits + earned)
  is_mixed_up = was.contrast.is_mixed_up_in(first) or was.contrast.is_mixed_up_in(second)
  if Int(now.width) < Int(was.width) { is_due } else { is_mixed_up or not is_due }
}

// A contrast narrows only on a right answer, and only if it has a credit in another kind of voice.
spec fn needs_another_kind(was: Training, now: Training, attempt: Attempt) -> Bool {
  if Int(now.width) < Int(was.width) {
    Int(now.width) == Int(was.width) - 1
      and (attempt.syllable(:first).is_right or attempt.syllable(:second).is_right)
      and any credit in was.credits { credit.voice.height != attempt.voice.height }
  }
}

// Once its count has started afresh, no run of words in one kind of voice narrows a contrast,
// however long it is. `stages` has the training before and after each word.
pub proof fn one_kind_never_narrows(stages: [Training], words: [Attempt], kind: Height) {
  require stages.size == words.size + 1 and stages[0].credits.is_empty()
  require every word in words { word.voice.height == kind }
  require every i, word in words {
    any played: Widths { learns_word(stages[i], stages[i + 1], word, played) }
  }

  claim every i in 0..words.size { Int(stages[i + 1].width) >= Int(stages[i].width) }
  claim every credit in stages[words.size].credits { credit.voice.height == kind }

  if words.size > 0 {
    one_kind_never_narrows(stages[..words.size], words[..words.size - 1], kind)
  }
}

// Someone who's working their way down from an exaggerated contrast never loses more steps to a
// word than it had mix-ups of that contrast.
spec fn costs_a_step_a_slip(was: Training, now: Training, attempt: Attempt) -> Bool {
  mix_ups = Int(was.contrast.is_mixed_up_in(attempt.syllable(:first)))
    + Int(was.contrast.is_mixed_up_in(attempt.syllable(:second)))
  was.width == :natural or Int(now.width) <= Int(was.width) + mix_ups
}

pub fn Student.take_homework(edit self, assignment: Assignment) {
  // The student gets just what the tutor set, and keeps their answers and widths.
  claim @homework?.assignment == assignment
  claim self == Student { ..old self, homework: @homework }

  // Other homework starts from nothing, even for a word that's in both.
  claim if @homework is some(now) {
    match old @homework {
      some(was) if assignment.is_same(was.assignment) => now.keeps_progress_of(was)
      else => now.is_untouched()
    }
  }

  @homework = match @homework {
    some(current) if assignment.is_same(current.assignment) => current.corrected(assignment)
    else => Homework(assignment)
  }
}

pub fn Student.drop_homework(edit self) {
  claim self == Student { ..old self, homework: none }

  @homework = none
}

// The history doesn't say which word an attempt was at, so the homework keeps its own count.
pub fn Student.count_for_homework(edit self, word: Word, attempt: Attempt) {
  claim self == Student { ..old self, homework: @homework }
  claim homework_follows(old self, self, word, attempt)

  if edit @homework is some(current) { current.record(word, attempt) }
}

pub spec fn homework_follows(was: Student, now: Student, word: Word, attempt: Attempt) -> Bool {
  earlier = was.homework else return now.homework is none
  now.homework is some(current) and current.follows(earlier, word, attempt)
}

// A tone belongs to three contrasts, and is played as wide as the widest of them.
pub fn Student.widths(self) -> Widths {
  claim every training in @trainings {
    every tone: Tone {
      if training.contrast.has(tone) { Int(result.of(tone)) >= Int(training.width) }
    }
  }

  // It's never wider than that, or no answer could count toward narrowing it.
  claim every tone: Tone {
    result.of(tone) == :natural or any training in @trainings {
      training.contrast.has(tone) and training.width == result.of(tone)
    }
  }

  Widths {
    by_tone: [@width_of(:level), @width_of(:rising), @width_of(:dipping), @width_of(:falling)],
  }
}

fn Student.width_of(self, tone: Tone) -> Width {
  var widest = Width.natural
  for training in @trainings {
    if training.contrast.has(tone) and Int(training.width) > Int(widest) { widest = training.width }
  }

  widest
}

// How a student has done with one word of their homework.
import ./attempts { Attempt }
import ./voices { Voice }

// A word has two seats, and is passed as soon as the second is filled.
pub type Standing = unseated | seated(first: Voice) | passed

pub data Tally { standing: Standing = :unseated, right: Size = 0, answered: Size = 0 }

pub fn Tally.record(edit self, attempt: Attempt) {
  claim counts(old self, self, attempt)

  is_right = attempt.is_wholly_right()
  @answered += 1
  if is_right { @right += 1 }
  @standing = match @standing {
    :passed => :passed
    _ if not is_right => :unseated
    :unseated => :seated(attempt.voice)
    :seated(first) => if first.height == attempt.voice.height { :seated(first) } else { :passed }
  }
}

// All that an answer does to its word's tally.
pub spec fn counts(was: Tally, now: Tally, attempt: Attempt) -> Bool {
  is_right = attempt.syllable(:first).is_right and attempt.syllable(:second).is_right
  now.answered == was.answered + 1
    and now.right == was.right + Int(is_right)
    and match was.standing {
      :passed => now.standing == :passed
      :unseated => now.standing == if is_right { Standing.seated(attempt.voice) } else { :unseated }
      :seated(_) if not is_right => now.standing == :unseated
      :seated(first) if first.height == attempt.voice.height => now.standing == was.standing
      :seated(_) => now.standing == :passed
    }
}

// Rule 16 in terms of the answers alone. A word is passed just when it's been wholly right in two
// kinds of voice, with no miss in between. `stages` has its tally before and after each answer.
pub proof fn passed_just_when_earned(stages: [Tally], answers: [Attempt]) {
  require stages.size == answers.size + 1 and stages[0] == Tally {}
  require every i, answer in answers { counts(stages[i], stages[i + 1], answer) }

  spec now = stages[answers.size]
  claim (now.standing == :passed) == any later in 0..answers.size {
    any earlier in 0..later {
      answers[earlier].voice.height != answers[later].voice.height
        and every i in earlier..=later { answers[i].is_wholly_right() }
    }
  }

  claim now.answered == answers.size and now.right == answers.count(it => it.is_wholly_right())

  // Until then, a seat is taken just when the latest answer was right, and by a voice of its kind.
  claim match now.standing {
    :unseated => answers.is_empty() or not answers[answers.size - 1].is_wholly_right()
    :seated(first) => answers.last() is some(latest)
      and latest.is_wholly_right()
      and latest.voice.height == first.height
    :passed => true
  }

  if answers.size > 0 {
    passed_just_when_earned(stages[..answers.size], answers[..answers.size - 1])
  }
}

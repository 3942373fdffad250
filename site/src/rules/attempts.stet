// One answered word, and its two marked syllables, which are what the drill learns from.
import json { Json }
import ./marking
import ./tones { Pair, Position, Tone }
import ./voices { Voice }

pub data Attempt { written: Pair, voice: Voice, answer: Pair }
pub Attempt is Json

// `heard` and `neighbor` are tones as they were played, so a 3–3 word counts as 2–3.
pub type Syllable {
  pub readonly position: Position,
  pub readonly heard: Tone,
  pub readonly neighbor: Tone,
  pub readonly voice: Voice,
  pub readonly pick: Tone,
  pub readonly is_right: Bool,
  pub readonly has_two_readings: Bool,
}
  // A slip always has two different tones, so it belongs to just one contrast.
  claim @is_right or @pick != @heard

pub fn Attempt.syllable(self, position: Position) -> Syllable {
  spec played = @written.spoken()
  claim result.position == position and result.voice == @voice
  claim (result.heard, result.neighbor, result.pick) == match position {
    :first => (played.first, played.second, @answer.first)
    :second => (played.second, played.first, @answer.second)
  }

  claim result.is_right == marking.accepts(@written, position, result.pick)
  claim result.has_two_readings == any other: Tone {
    other != result.heard and marking.accepts(@written, position, other)
  }

  spoken = @written.spoken()
  pick = @answer.at(position)
  Syllable {
    position,
    heard: spoken.at(position),
    neighbor: spoken.at(position.other()),
    voice: @voice,
    pick,
    is_right: marking.accepts(@written, position, pick),
    has_two_readings: position == :first and marking.has_two_readings(@written),
  }
}

pub fn Attempt.syllables(self) -> List<Syllable> { [@syllable(:first), @syllable(:second)] }

pub fn Attempt.is_wholly_right(self) -> Bool {
  // That's so just when the answer would sound the same as the word.
  claim result == (@answer.spoken() == @written.spoken())

  @syllable(:first).is_right and @syllable(:second).is_right
}

// The last `count` words of a history, or all of them if there are fewer.
pub fn latest(history: [Attempt], count: Size) -> [Attempt] {
  history[max(0, history.size - count)..]
}

pub fn syllables_of(attempts: [Attempt]) -> List<Syllable> {
  attempts.flat_map(attempt => attempt.syllables())
}

// Changing the pick for one syllable never changes the other's mark.
pub proof fn marks_are_separate(attempt: Attempt, position: Position, other_pick: Tone) {
  spec changed = Attempt {
    ..attempt,
    answer: attempt.answer.with_tone(position.other(), other_pick),
  }

  claim changed.syllable(position) == attempt.syllable(position)
}

// Two words that sound the same are marked the same, and teach the drill the same.
pub proof fn marks_follow_the_sound(attempt: Attempt, other_word: Pair, position: Position) {
  require other_word.spoken() == attempt.written.spoken()
  claim Attempt { ..attempt, written: other_word }.syllable(position) == attempt.syllable(position)
}

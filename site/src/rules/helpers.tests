import ./attempts { Attempt }
import ./tones { Pair, Tone }
import ./voices { Voice }

// The tests write tones as a tutor would, so `pair(23)` is a second tone and then a third.
pub fn pair(digits: Int) -> Pair {
  Pair { first: Tone.all[digits / 10 - 1], second: Tone.all[digits % 10 - 1] }
}

pub fn attempt(written: Int, voice: Voice, answer: Int) -> Attempt {
  Attempt { written: pair(written), voice, answer: pair(answer) }
}

// The same words, so many times over.
pub fn times(count: Int, words: [Attempt]) -> List<Attempt> {
  List.filled_by(count * words.size, i => words[i % words.size])
}

import ./tones { Pair, Tone }

// The tests write tones as a tutor would, so `pair(23)` is a second tone and then a third.
pub fn pair(digits: Int) -> Pair {
  Pair { first: Tone.all[digits / 10 - 1], second: Tone.all[digits % 10 - 1] }
}

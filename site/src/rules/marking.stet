// Marks an answer by ear, one syllable at a time.
import ./tones { Pair, Position, Tone }

// Whether `pick` is right for one syllable of a word that's written with the tones `written`. The
// pick for the other syllable isn't passed in, so it can't affect this one's mark.
pub fn accepts(written: Pair, position: Position, pick: Tone) -> Bool {
  // A pick is right just when the word would sound the same with that tone in that place.
  spec reading = written.with_tone(position, pick)
  claim result == (reading.spoken() == written.spoken())

  heard = written.spoken()
  if position == :first and has_two_readings(written) { return pick is :rising | :dipping }
  pick == heard.at(position)
}

// Nobody can hear whether a word is 2–3 or 3–3.
pub fn has_two_readings(written: Pair) -> Bool {
  written.spoken() == Pair { first: :rising, second: :dipping }
}

// Nobody loses a mark for naming what was played, or what the dictionary says.
claim every written: Pair {
  every position: Position {
    accepts(written, position, written.at(position))
      and accepts(written, position, written.spoken().at(position))
  }
}

// Only the first syllable of a 2–3 or 3–3 word has a second right answer.
claim every written: Pair {
  every position: Position {
    every pick: Tone {
      if accepts(written, position, pick) and pick != written.at(position) {
        position == :first
          and written.second.number == 3
          and written.first.number is 2 | 3
          and pick.number is 2 | 3
      }
    }
  }
}

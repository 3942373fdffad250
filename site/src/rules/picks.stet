// An answer that's still being chosen.
import ./tones { Pair, Position, Tone }

pub data Picks { first: Tone? = none, second: Tone? = none }

pub fn Picks.at(self, position: Position) -> Tone? {
  if position == :first { @first } else { @second }
}

pub fn Picks.set(edit self, position: Position, tone: Tone) {
  if position == :first { @first = tone } else { @second = tone }
}

pub fn Picks.answer(self) -> Pair? {
  // There's nothing to mark until both tones have been picked.
  claim (result is none) == (@first is none or @second is none)
  claim if result is some(pair) { @first == pair.first and @second == pair.second }

  Pair { first: try @first, second: try @second }
}

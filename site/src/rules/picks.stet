// An answer that's still being chosen.
import ./tones { Pair, Position, Tone }

pub data Picks { first: Tone? = none, second: Tone? = none }

pub fn Picks.at(self, position: Position) -> Tone? {
  if position == :first { @first } else { @second }
}

pub fn Picks.set(edit self, position: Position, tone: Tone) {
  if position == :first { @first = tone } else { @second = tone }
}

// Typed tones fill the first empty place, and a third one begins the answer again.
pub fn Picks.add(edit self, tone: Tone) {
  if @first is none {
    @first = tone
  } else if @second is none {
    @second = tone
  } else {
    self = Picks { first: tone }
  }
}

pub fn Picks.take_back(edit self) {
  if @second is none { @first = none } else { @second = none }
}

pub fn Picks.answer(self) -> Pair? {
  // There's nothing to mark until both tones have been picked.
  claim (result is none) == (@first is none or @second is none)
  claim if result is some(pair) { @first == pair.first and @second == pair.second }

  Pair { first: try @first, second: try @second }
}

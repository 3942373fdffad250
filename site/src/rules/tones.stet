// Mandarin's four tones, and how two of them sound together in a word.
import json { Json }

// A tone's height is where it sits on average, within one speaker's range.
pub table Tone | number: Int | label: Str | height: Height {
  level        | 1           | "Level"    | :high
  rising       | 2           | "Rising"   | :middle
  dipping      | 3           | "Dipping"  | :low
  falling      | 4           | "Falling"  | :middle
}

pub Tone is Json

pub type Height = low | middle | high

// `preposition` says where a syllable stands beside its neighbor.
pub table Position | label: Str        | preposition: Str {
  first            | "First syllable"  | "before"
  second           | "Second syllable" | "after"
}

pub fn Position.other(self) -> Position {
  if self == :first { :second } else { :first }
}

// The tones of a word's two syllables.
pub data Pair { first: Tone, second: Tone }
pub Pair is Json

pub const all_pairs: List<Pair> =
  Tone.all.flat_map(first => Tone.all.map(second => Pair { first, second }))

pub fn Pair.at(self, position: Position) -> Tone {
  if position == :first { @first } else { @second }
}

pub fn Pair.with_tone(self, position: Position, tone: Tone) -> Pair {
  if position == :first { Pair { ..self, first: tone } } else { Pair { ..self, second: tone } }
}

// What's played for a word that's written with these tones.
pub fn Pair.spoken(self) -> Pair {
  // Two third tones in a row are played as a second and a third, and nothing else changes.
  claim if @first.number == 3 and @second.number == 3 {
    result.first.number == 2 and result.second.number == 3
  } else {
    result == self
  }

  if @first == :dipping and @second == :dipping {
    Pair { first: :rising, second: :dipping }
  } else {
    self
  }
}

pub fn Pair.numbers(self) -> Text { "{@first.number}–{@second.number}" }

pub fn Pair.numbers_as_hummed(self) -> Text {
  if @spoken() == self { @numbers() } else { "{@numbers()}, hummed as {@spoken().numbers()}" }
}

expect all_pairs.size == 16
expect Pair { first: :dipping, second: :dipping }.spoken().numbers() == "2–3"
expect Pair { first: :dipping, second: :rising }.spoken().numbers() == "3–2"

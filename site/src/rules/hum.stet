// A word as it's hummed: two pitch glides in one voice.
import ./pitch
import ./student { Widths }
import ./tones { Pair, Position }
import ./voices { Voice }

pub const gap_ms = 110

// The fields are read-only, so nothing can be played that hasn't been through `Pair.spoken`.
pub type Hum { pub readonly tones: Pair, pub readonly voice: Voice, pub readonly widths: Widths }
  // Two third tones are never hummed in a row.
  claim @tones.first != :dipping or @tones.second != :dipping

pub fn Hum.new(written: Pair, voice: Voice, widths: Widths) -> Hum {
  claim result.tones == written.spoken() and result.voice == voice and result.widths == widths

  Hum { tones: written.spoken(), voice, widths }
}

// One syllable's pitch at evenly spaced moments, in cents from the middle of the voice's range.
pub fn Hum.contour(self, position: Position) -> List<F64> {
  tone = @tones.at(position)
  pitch.contour(tone, @widths.of(tone))
}

pub fn Hum.syllable_ms(self) -> Int { @widths.syllable_ms() }

// What a loudspeaker is given, which has pitches and times but no tones.
pub data Sound { voice: Voice, glides: List<Glide> }
pub data Glide { start_ms: Int, length_ms: Int, hertz: List<F64> }

pub fn Hum.sound(self) -> Sound {
  glides = Position.all.map(position => Glide {
    start_ms: Int(position) * (@syllable_ms() + gap_ms),
    length_ms: @syllable_ms(),
    hertz: @contour(position).map(cents => pitch.hertz(@voice, cents)),
  })

  Sound { voice: @voice, glides }
}

// A word as it's hummed: a pitch glide for each syllable, in one voice.
import ./pitch { Widths }
import ./tones { Pair, Position, Tone }
import ./voices { Voice }

pub const gap_ms = 110

// The fields are read-only, so no word can be played that hasn't been through `Pair.spoken`.
pub type Hum {
  pub readonly tones: List<Tone>,
  pub readonly voice: Voice,
  pub readonly widths: Widths,
}
  // Two third tones are never hummed in a row.
  claim @tones.size == 1 or (@tones.size == 2 and (@tones[0] != :dipping or @tones[1] != :dipping))

pub fn Hum.new(written: Pair, voice: Voice, widths: Widths) -> Hum {
  claim result.tones == [written.spoken().first, written.spoken().second]
  claim result.voice == voice and result.widths == widths

  spoken = written.spoken()
  Hum { tones: [spoken.first, spoken.second], voice, widths }
}

// One tone by itself, as a tutor would first show it.
pub fn Hum.single(tone: Tone, voice: Voice) -> Hum {
  Hum { tones: [tone], voice, widths: Widths.same(:slight) }
}

pub fn Hum.positions(self) -> List<Position> { Position.all.filter(it => Int(it) < @tones.size) }

// One syllable's pitch at evenly spaced moments, in cents from the middle of the voice's range.
pub fn Hum.contour(self, position: Position) -> List<F64> {
  tone = @tones[Int(position)]
  pitch.contour(tone, @widths.of(tone))
}

pub fn Hum.syllable_ms(self) -> Int { @widths.syllable_ms() }

// What a loudspeaker is given, which has pitches and times but no tones.
pub data Sound { voice: Voice, glides: List<Glide> }
pub data Glide { start_ms: Int, length_ms: Int, hertz: List<F64> }

pub fn Hum.sound(self) -> Sound {
  claim result.voice == @voice and result.glides.size == @tones.size

  // How long a syllable lasts, and when it starts, don't depend on its tone.
  spec length = @widths.syllable_ms()
  claim every i, glide in result.glides {
    glide.length_ms == length and glide.start_ms == i * (length + gap_ms)
  }

  glides = @positions().map(position => Glide {
    start_ms: Int(position) * (@syllable_ms() + gap_ms),
    length_ms: @syllable_ms(),
    hertz: @contour(position).map(cents => pitch.hertz(@voice, cents)),
  })

  Sound { voice: @voice, glides }
}

// The pitch glide of each tone. The sound and the curves are both made from these numbers.
import json { Json }
import ./tones { Tone }
import ./voices { Voice }

const lowest_voice_hertz = 110.0
const points_between_knots = 8

// How far a tone's movement is exaggerated, from not at all to the most.
pub table Width | label: Str     | percent: Int | syllable_ms: Int {
  natural       | "Natural"      | 100          | 400
  slight        | "Near natural" | 120          | 470
  wide          | "Wide"         | 140          | 540
  widest        | "Widest"       | 160          | 620
}

pub Width is Json

pub fn Width.narrower(self) -> Width {
  claim Int(result) == max(Int(self) - 1, 0)

  match self {
    :widest => :wide
    :wide => :slight
    :slight | :natural => :natural
  }
}

// How wide each of the four tones is played.
pub data Widths { by_tone: [Width; 4] }

pub fn Widths.same(width: Width) -> Widths { Widths { by_tone: [width; 4] } }

pub fn Widths.of(self, tone: Tone) -> Width { @by_tone[Int(tone)] }

// Every syllable lasts as long as the widest tone needs, so that its length gives nothing away.
pub fn Widths.syllable_ms(self) -> Int {
  claim every tone: Tone { result >= @of(tone).syllable_ms }
  claim any tone: Tone { result == @of(tone).syllable_ms }

  @by_tone.map(width => width.syllable_ms).max() else Width.natural.syllable_ms
}

// A tone's average pitch over time, to the nearest five cents from the middle of a voice's range.
table average(tone: Tone) -> Int {
  :level   => 400
  :rising  => 80
  :dipping => -375
  :falling => 65
}

// How far a tone is from its average at five evenly spaced moments, in cents.
table movement(tone: Tone) -> [Int; 5] {
  :level   => [0, 0, 0, 0, 0]
  :rising  => [-180, -190, -60, 160, 370]
  :dipping => [135, -75, -145, 5, 355]
  :falling => [435, 335, 35, -305, -575]
}

// A tone's pitch at one of those moments, in cents from the middle of a voice's range.
fn knot(tone: Tone, width: Width, moment: Int) -> Int {
  average(tone) + movement(tone)[moment] * width.percent / 100
}

// However much it's exaggerated, each tone keeps the shape that it's named for.
claim every width: Width {
  (every moment in 1..5 { knot(:level, width, moment) == knot(:level, width, 0) })
    and (every moment in 2..5 {
      knot(:rising, width, moment) > knot(:rising, width, moment - 1)
    })
    and knot(:rising, width, 4) > knot(:rising, width, 0) + 500
    and knot(:dipping, width, 2) < min(knot(:dipping, width, 0), knot(:dipping, width, 4)) - 250
    and (every moment in 1..5 {
      knot(:falling, width, moment) < knot(:falling, width, moment - 1)
    })
}

// A whole curve's average over time, in 96ths of a cent. The curve begins and ends at the outer
// knots, so it spends only about half as long near them.
spec fn curve_average(tone: Tone, width: Width) -> Int {
  11 * (knot(tone, width, 0) + knot(tone, width, 4))
    + 25 * (knot(tone, width, 1) + knot(tone, width, 3))
    + 24 * knot(tone, width, 2)
}

// Exaggeration moves no tone up or down by as much as two cents, which would reward going by
// height.
claim every tone: Tone {
  every width: Width {
    (curve_average(tone, width) - curve_average(tone, :natural)).abs() < 2 * 96
  }
}

// The table of averages is true of the curves.
claim every tone: Tone {
  (curve_average(tone, :natural) - 96 * average(tone)).abs() < 3 * 96
}

// Each wider width stretches every movement further, and is hummed more slowly.
claim every width: Width {
  narrower = width.narrower()
  width == :natural
    or (width.syllable_ms > narrower.syllable_ms and every tone: Tone {
      every moment in 0..5 {
        movement(tone)[moment] == 0
          or (knot(tone, width, moment) - average(tone)).abs()
            > (knot(tone, narrower, moment) - average(tone)).abs()
      }
    })
}

// The heights by which a slip is said to lean are the real order of the tones and of the voices.
claim every a: Tone {
  every b: Tone {
    if Int(a.height) < Int(b.height) { average(a) + 300 <= average(b) }
  }
}

claim every a: Voice {
  every b: Voice {
    if Int(a.height) < Int(b.height) { a.cents + 300 <= b.cents }
  }
}

// A smooth curve through a tone's knots, in cents from the middle of a voice's range.
pub fn contour(tone: Tone, width: Width) -> List<F64> {
  knots = List.filled_by(5, moment => F64(knot(tone, width, moment)))
  var points = List<F64>()
  for span in 0..4 {
    around = [knots[max(span - 1, 0)], knots[span], knots[span + 1], knots[min(span + 2, 4)]]
    for step in 0..points_between_knots {
      points.push(catmull_rom(around, F64(step) / F64(points_between_knots)))
    }
  }

  points.push(knots[4])
  points
}

// The point that's `t` of the way from the second of four knots to the third.
fn catmull_rom(knots: [F64; 4], t: F64) -> F64 {
  [a, b, c, d] = knots
  b + 0.5 * t * (c - a + t * (2.0 * a - 5.0 * b + 4.0 * c - d + t * (3.0 * (b - c) + d - a)))
}

pub fn hertz(voice: Voice, cents: F64) -> F64 {
  lowest_voice_hertz * 2.0.pow((F64(voice.cents) + cents) / 1200.0)
}

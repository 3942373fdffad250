import ./helpers { pair }

test "each syllable is hummed at its own tone's width, and both last as long" {
  widths = Widths { by_tone: [:natural, :widest, :widest, :natural] }
  glides = Hum(pair(24), :bear, widths).sound().glides
  expect glides.map(it => (it.start_ms, it.length_ms)) == [(0, 620), (730, 620)]

  // The widest rise ends 672 cents above 110 Hz, and a natural fall ends 510 below.
  expect glides.map(it => it.hertz[32].round()) == [162.0, 82.0]
}

test "each glide is its played tone's curve, in the word's voice" (
  written: Pair,
  voice: Voice,
  widths: Widths,
) {
  glides = Hum(written, voice, widths).sound().glides
  for i, tone in [written.spoken().first, written.spoken().second] {
    curve = pitch.contour(tone, widths.by_tone[tone.number - 1])
    expect glides[i].hertz == curve.map(cents => pitch.hertz(voice, cents))
  }
}

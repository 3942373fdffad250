// How unlike two tones' shapes are, once their heights have been taken away.
fn shape_distance(a: Tone, b: Tone, width: Width) -> F64 {
  (first, second) = (contour(a, width), contour(b, width))
  offset = F64(average(a) - average(b))
  List.filled_by(first.size, i => (first[i] - second[i] - offset).abs()).sum()
}

test "each step of narrowing brings any two shapes closer" (a: Tone, b: Tone, width: Width) {
  if a == b or width == :natural { return }
  expect shape_distance(a, b, width.narrower()) < shape_distance(a, b, width)
}

test "a contour passes through its knots, with no jumps" (tone: Tone, width: Width) {
  points = contour(tone, width)
  expect points.size == 33
  for moment in 0..5 { expect points[moment * 8] == F64(knot(tone, width, moment)) }
  for i in 1..points.size { expect (points[i] - points[i - 1]).abs() < 90.0 }
}

// A curve's average over time. The pitch glides from each point to the next.
fn average_height(points: [F64]) -> F64 {
  glides = List.filled_by(points.size - 1, i => (points[i] + points[i + 1]) / 2.0)
  glides.sum() / F64(glides.size)
}

test "exaggeration moves a whole curve's average by less than two cents" {
  (tone, width) = (Tone.all[each(0..4)], Width.all[each(0..4)])
  (natural, exaggerated) = (contour(tone, :natural), contour(tone, width))
  expect (average_height(exaggerated) - average_height(natural)).abs() < 2.0
}

test "the claims weigh each knot by how much of the curve it accounts for" {
  (tone, width) = (Tone.all[each(0..4)], Width.all[each(0..4)])
  weighed = List.filled_by(5, i => [11, 25, 24, 25, 11][i] * knot(tone, width, i)).sum()
  expect (average_height(contour(tone, width)) - F64(weighed) / 96.0).abs() < 0.5
}

test "all that a low voice naturally hums is below all that a high voice does" (a: Tone, b: Tone) {
  for low in contour(a, :natural) {
    expect contour(b, :natural).all(high => hertz(:ox, low) < hertz(:rabbit, high))
  }
}

test "twelve hundred cents are an octave" {
  expect hertz(:bear, 0.0) == 110.0
  expect hertz(:bear, 1200.0) == 220.0
  expect hertz(:ox, -1500.0) == 55.0
}

import ./helpers { attempt }

test "a plain right answer needs no remark" { expect remarks(attempt(14, :bear, 14)).is_empty() }

test "height is blamed only for a slip that leans toward the voice" {
  cue_for_three = "Tone 3 sinks first, and only turns up late."
  expect remarks(attempt(43, :bear, 41)) == [cue_for_three]
  expect remarks(attempt(43, :chick, 41))
    == ["Chick hums everything high, so go by the shape. {cue_for_three}"]
}

test "two third tones are explained, whether they're in the word or the answer" {
  expect remarks(attempt(33, :fox, 23))[0].starts_with("Two third tones in a row")
  expect remarks(attempt(23, :fox, 33))[0].starts_with("This word is 2–3.")
  expect remarks(attempt(32, :fox, 33))[0] == "Your answer, 3–3, would be hummed as 2–3."
}

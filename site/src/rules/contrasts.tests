import ./helpers { attempt }

// Answers one word, which is played at the contrast's own width.
fn Training.answer(edit self, written: Int, voice: Voice, answer: Int) {
  width = @width
  for syllable in attempt(written, voice, answer).syllables() { @record(syllable, width, width) }
}

test "only rising against dipping starts exaggerated" (contrast: Contrast) {
  expect Training(contrast).width == if contrast == :rising_dipping { :widest } else { :natural }
}

test "no number of right answers in one voice narrows a contrast" (voice: Voice) {
  var training = Training(:rising_dipping)
  for _ in 0..50 { training.answer(32, voice, 32) }
  expect training.width == :widest
  expect training.voices_for(:rising) == [voice]
}

test "two voices narrow a contrast just when they're of different kinds, however long they go on" {
  (one, other) = (each(0..6), each(0..6))
  voices = [Voice.bear, :ox, :panda, :fox, :rabbit, :chick]
  var training = Training(:rising_dipping)
  for _ in 0..25 {
    for voice in [voices[one], voices[other]] { training.answer(32, voice, 32) }
  }

  expect training.width == if one / 2 == other / 2 { :widest } else { :natural }
}

test "a contrast narrows a step at a time, and each step needs two kinds afresh" {
  var training = Training(:rising_dipping), widths = List<Width>()
  for _ in 0..4 {
    for voice in [Voice.bear, Voice.chick] {
      training.answer(32, voice, 32)
      widths.push(training.width)
    }
  }

  expect widths == [:widest, :wide, :wide, :slight, :slight, :natural, :natural, :natural]
}

test "knowing just one of the two tones isn't enough" {
  var training = Training(:rising_dipping)
  for voice in Voice.all { training.answer(22, voice, 22) }
  expect training.width == :widest
}

test "a syllable with two right answers earns nothing" {
  var training = Training(:rising_dipping)
  for voice in Voice.all { training.answer(each(23, 33), voice, each(23, 33)) }
  expect training.width == :widest
  expect training.voices_for(:rising).is_empty()
}

test "a mix-up loses the credits, but another kind of slip doesn't" {
  var training = Training(:rising_dipping)
  training.answer(32, :bear, 32)
  training.answer(21, :fox, 11)
  expect training.credits.size == 2
  training.answer(21, :fox, 31)
  expect training.credits.is_empty()
}

test "a second mix-up exaggerates a contrast, unless six right answers came between" {
  right_answers = each(0, 5, 6)
  var training = Training(:level_falling)
  training.answer(12, :bear, 42)
  expect training.width == :natural
  for _ in 0..right_answers { training.answer(12, :ox, 12) }
  training.answer(24, :fox, 21)
  expect training.width == if right_answers < 6 { :widest } else { :natural }
}

test "a right answer with two readings is one of the six, though it earns nothing" {
  var training = Training(:level_rising)
  training.answer(24, :bear, 14)
  for _ in 0..5 { training.answer(24, :ox, 24) }
  training.answer(each(23, 33), :fox, each(23, 33))
  training.answer(24, :chick, 14)
  expect training.width == :natural
}

test "trouble on the way down costs one step, and there's none beyond the widest" {
  (width, set_back_to) = each((Width.slight, Width.wide), (:wide, :widest), (:widest, :widest))
  var training = Training { contrast: :rising_dipping, width }
  training.answer(21, :bear, 31)
  training.answer(21, :fox, 31)
  expect training.width == set_back_to
}

test "an answer to a wider sound than the contrast's own earns nothing" {
  var training = Training { contrast: :rising_dipping, width: :slight }
  training.record(attempt(21, :bear, 21).syllable(:first), :wide, training.width)
  expect training.credits.is_empty()
}

test "a tone's voices are the earliest of each of its first two kinds" (voices: List<Voice>) {
  var training = Training(:rising_dipping), earliest = List<Voice>()
  for voice in voices {
    training.answer(21, voice, 21)
    if earliest.all(it => it.height != voice.height) { earliest.push(voice) }
  }

  earliest.truncate(2)
  expect training.voices_for(:rising) == earliest and training.voices_for(:dipping).is_empty()
}

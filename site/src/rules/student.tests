import ./helpers { attempt, times }
import ./scores { Score }
import ./voices { Voice }

fn Student.answer(edit self, written: Int, voice: Voice, answer: Int) {
  @record(attempt(written, voice, answer), @widths())
}

expect Student().trainings.map(training => training.contrast) == Contrast.all

test "a tone is as wide as its widest contrast, and all syllables last as long" {
  var student = Student()
  expect student.widths().by_tone == [:natural, :widest, :widest, :natural]
  student.answer(32, :bear, 32)
  student.answer(32, :fox, 32)
  expect student.widths().by_tone == [:natural, :wide, :wide, :natural]
  expect student.widths().syllable_ms() == 540
  student.answer(24, :ox, 42)
  expect student.widths().by_tone == [:natural, :widest, :wide, :widest]
  expect student.widths().syllable_ms() == 620
}

test "each syllable of a word is credited at the width that its own tone was hummed" {
  // The rise is kept at the widest by its trouble with the fall, while the dip has narrowed.
  var student = Student()
  student.answer(24, :bear, 42)
  student.answer(32, :fox, 32)
  student.answer(32, :ox, 32)
  expect student.widths().by_tone == [:natural, :widest, :wide, :widest]

  written = each(34, 43, 32)
  student.answer(written, :chick, written)
  training = student.trainings[Int(Contrast.rising_dipping)]
  expect training.voices_for(:dipping) == [:chick] and training.voices_for(:rising).is_empty()
}

test "a word that earns the last step and then slips goes back a step, and not to the widest" {
  var student = Student()
  for voice in [Voice.bear, :fox, :ox, :rabbit] { student.answer(32, voice, 32) }
  student.answer(21, :panda, 31)
  student.answer(32, :bear, 32)
  student.answer(21, :fox, 21)
  expect student.trainings[Int(Contrast.rising_dipping)].width == :slight

  // The dip completes two kinds of voice for each tone, and the rise is the second mix-up.
  student.answer(32, :chick, 33)
  expect student.trainings[Int(Contrast.rising_dipping)].width == :slight
}

test "the voices go on alternating until the student follows the shape" {
  var student = Student()
  for _ in 0..3 {
    expect not student.is_alternating
    student.answer(24, :bear, 33)
    student.answer(24, :chick, 11)
  }

  expect student.verdict() == :height and student.is_alternating
  for i in 0..20 {
    student.answer(24, if i % 2 == 0 { :bear } else { :chick }, 42)
  }

  expect student.verdict() == :mixed and student.is_alternating
  for i in 0..20 {
    student.answer(24, if i % 2 == 0 { :bear } else { :chick }, 24)
  }

  expect student.verdict() == :shape and not student.is_alternating
}

test "a student who gets over one contrast follows the shape, and never went by height" {
  slips = times(4, [attempt(24, :bear, 34), attempt(31, :chick, 21)])
  rights = times(6, [attempt(24, :bear, 24), attempt(31, :chick, 31)])
  var student = Student()
  for answered in slips + rights {
    student.record(answered, student.widths())
    expect student.verdict() != :height and not student.is_alternating
  }

  expect student.verdict() == :shape
  evidence = listening.evidence(student.history)
  expect evidence.low == Score { right: 16, total: 20 } and evidence.high == evidence.low
}

test "the oldest words are forgotten, but still counted" {
  var student = Student()
  student.answer(11, :bear, 11)
  for _ in 0..300 { student.answer(44, :fox, 44) }
  expect student.history == List.filled(300, attempt(44, :fox, 44))
  expect student.words_answered == 301
}

test "a student reads back as they were saved" (attempts: List<Attempt>) {
  var student = Student()
  for answered in attempts { student.record(answered, student.widths()) }
  expect json.try_decode<Student>(json.encode(student)) == student
}

// This is what the page saved in Chromium, after Fox's 3–1 was answered 3–3.
const saved_by_the_page = """
  \{"history":[\{"written":\{"first":"dipping","second":"level"},"voice":"fox",
  "answer":\{"first":"dipping","second":"dipping"}}],"words_answered":1,"trainings":[
  \{"contrast":"level_rising","width":"natural","credits":[],"unforgiven":0},
  \{"contrast":"level_dipping","width":"natural","credits":[],"unforgiven":6},
  \{"contrast":"level_falling","width":"natural","credits":[],"unforgiven":0},
  \{"contrast":"rising_dipping","width":"widest","credits":[\{"tone":"dipping","voice":"fox"}],
  "unforgiven":0},
  \{"contrast":"rising_falling","width":"natural","credits":[],"unforgiven":0},
  \{"contrast":"dipping_falling","width":"natural","credits":[],"unforgiven":0}],
  "is_alternating":false}
  """

test "a record that the page really saved is still read, and means the same" {
  var student = Student()
  student.answer(31, :fox, 33)
  expect json.try_decode<Student>(saved_by_the_page) == student
}

// This goes by the answers alone, and knows nothing about credits.
test "between two narrowings, both tones were named in two kinds" (words: List<(Voice, Int)>) {
  var student = Student(), since = List<Attempt>()
  for (voice, choice) in words {
    (written, answer) = [(32, 32), (22, 22), (31, 31), (33, 33), (21, 31)][choice.floor_mod(5)]
    was = student.trainings[Int(Contrast.rising_dipping)].width
    student.answer(written, voice, answer)
    since.push(attempt(written, voice, answer))
    if Int(student.trainings[Int(Contrast.rising_dipping)].width) >= Int(was) { continue }

    for tone in [Tone.rising, Tone.dipping] {
      named = attempts.syllables_of(since).filter(it => it.heard == tone and it.pick == tone)
      expect Set.of(named.map(it => it.voice.height)).size >= 2
    }

    since.clear()
  }
}

import ./contrasts { Contrast }
import ./helpers { answer_word, assigned, attempt, made_up_lines, pair, taking }
import ./tones { Tone }

// A made-up student. One who's `swapping` takes either tone of a contrast for the other half the
// time, whatever the voice, and makes no other slip.
type Ear = by_shape | by_height | by_starting_height | guessing | swapping(Contrast)

fn Ear.hear(self, question: Question, position: Position, edit rng: Rng) -> Tone {
  tone = question.word.written.spoken().at(position)
  glide = pitch.contour(tone, question.widths.of(tone)).map(it => pitch.hertz(question.voice, it))
  match self {
    :by_shape => tone
    :by_height => tone_at(glide.sum() / F64(glide.size))
    :by_starting_height => tone_at(glide[0])
    :guessing => Tone.all[rng.below(4)]
    :swapping(contrast) if contrast.has(tone) => [contrast.one, contrast.other][rng.below(2)]
    :swapping(_) => tone
  }
}

// This would be a fair guide to one voice in the middle of the choir.
fn tone_at(hertz: F64) -> Tone {
  if hertz > 215.0 {
    :level
  } else if hertz > 185.0 {
    :falling
  } else if hertz > 160.0 {
    :rising
  } else {
    :dipping
  }
}

fn Student.practice(edit self, ear: Ear, count: Int, edit rng: Rng) {
  for _ in 0..count {
    question = next_question(self, edit rng)
    first = ear.hear(question, :first, edit rng)
    second = ear.hear(question, :second, edit rng)
    @record(question.attempt(Pair { first, second }), question.widths)
  }
}

// How many of fifty students with this ear pass `is_counted` after so many words.
fn of_fifty(ear: Ear, count: Int, is_counted: fn(Student) -> Bool) -> Int {
  var total = 0
  for seed in 0..50 {
    var rng = random.new(seed), student = Student()
    student.practice(ear, count, edit rng)
    if is_counted(student) { total += 1 }
  }

  total
}

test "going by height is found out within two rounds" {
  expect of_fifty(each(:by_height, :by_starting_height), 20, it => it.is_alternating) == 50
}

test "mixing up any one contrast is never taken for going by height" {
  contrast = Contrast.all[each(0..6)]
  for seed in 0..50 {
    var rng = random.new(seed), student = Student()
    for _ in 0..100 {
      student.practice(:swapping(contrast), 1, edit rng)
      expect student.verdict() != :height and not student.is_alternating
    }
  }
}

test "a guesser is seldom said to go by height, or by shape" {
  expect of_fifty(:guessing, 30, it => it.verdict() != :mixed) <= 2
}

test "following the shape is recognized, and narrows every contrast to natural" {
  expect of_fifty(:by_shape, 60, it => {
    it.verdict() == :shape and not it.is_alternating and it.widths() == Widths.same(:natural)
  }) == 50
}

test "a student who learns to follow the shape gets the whole choir back" {
  var rng = random.new(each(0..5)), student = Student()
  student.practice(:by_height, 30, edit rng)
  heights = student.history[20..].map(it => it.voice.height)
  for i in 1..10 {
    expect heights[i] != :middle and heights[i] != heights[i - 1]
  }

  student.practice(:by_shape, 150, edit rng)
  expect not student.is_alternating
  expect student.widths() == Widths.same(:natural)
}

test "a pair that's been missed weighs more than the same tones the other way round" {
  syllables = attempts.syllables_of([attempt(14, :bear, 12), attempt(14, :fox, 12)])
  natural = Widths.same(:natural)
  expect weight(pair(14), syllables, natural) == 7.0
  expect weight(pair(41), syllables, natural) == 3.0
  expect weight(pair(24), syllables, natural) == 3.0
}

test "exaggerated tones come up more, and every pair comes up" {
  var rng = random.new(1), drawn = List<Pair>()
  for _ in 0..800 { drawn.push(next_pair(Student(), edit rng)) }
  expect Set.of(drawn).size == 16
  expect drawn.count(it => it == pair(32)) > 2 * drawn.count(it => it == pair(14))
}

test "each of a pair's tones adds weight by its own width, and 2–3 shares its weight with 3–3" {
  widths = Widths { by_tone: [:natural, :slight, :widest, :natural] }
  weights = [14, 12, 31, 32, 23, 33].map(written => weight(pair(written), [], widths))
  expect weights == [3.0, 3.75, 5.25, 6.0, 3.0, 3.0]
}

test "a slip in a 3–3 word brings back both words that sound that way" {
  syllables = attempts.syllables_of([attempt(33, :bear, 13)])
  expect weight(pair(each(23, 33)), syllables, Widths.same(:natural)) == 3.0
}

// Missing a rise and a fall once each widens nothing, so only the slips can bring 2–4 back.
test "a missed pair is dealt more often, until a hundred words have followed it" {
  (later, is_remembered) = each((99, true), (100, false))
  var student = Student(), rng = random.new(1), drawn = List<Pair>()
  student.record(attempt(24, :bear, 13), student.widths())
  for _ in 0..later { student.record(attempt(11, :fox, 11), student.widths()) }
  for _ in 0..1500 { drawn.push(next_question(student, edit rng).word.written) }

  // The weights are 11.25 and 5.25 while it's remembered, and equal afterward.
  (missed, reversed) = (drawn.count(it => it == pair(24)), drawn.count(it => it == pair(42)))
  expect (2 * missed > 3 * reversed) == is_remembered
}

// A student with twelve words of homework, all 4–4, of which the last `left` aren't yet passed.
fn with_words_left(left: Int) -> Student {
  assignment = assigned("Lesson 4", made_up_lines(12, meaning: "set"))
  var student = taking(assignment)
  for word in assignment.words[..12 - left] {
    for voice in [Voice.bear, :chick] { answer_word(edit student, word.spelling(), voice, 44) }
  }

  student
}

// Each margin is about three standard deviations.
test "each word that's left adds a tenth to the chance of homework, up to a half" {
  (left, wanted, margin) =
    each((12, 1000, 70), (5, 1000, 70), (2, 400, 55), (1, 200, 40), (0, 0, 0))
  student = with_words_left(left)
  var rng = random.new(left), dealt = List<Word>()
  for _ in 0..2000 { dealt.push(next_question(student, edit rng).word) }
  expect Set.of(dealt.map(it => it.written)).size == 16

  set = dealt.filter(it => it.meaning == "set")
  expect (set.size - wanted).abs() <= margin
  for i, word in assigned("Lesson 4", made_up_lines(12, meaning: "set")).words {
    times = set.count(it => it == word)
    if i < 12 - left { expect times == 0 } else { expect (times - wanted / left).abs() <= 45 }
  }
}

test "with homework, the voice still changes, and going by height still gets low and high by turns" {
  var rng = random.new(1), student = with_words_left(each(12, 5, 2, 1))
  student.practice(:by_height, 100, edit rng)
  voices_heard = attempts.latest(student.history, 100).map(it => it.voice)
  for i in 1..100 {
    (earlier, later) = (voices_heard[i - 1], voices_heard[i])
    expect later != earlier
    if i >= 30 {
      expect later.height != :middle and later.height != earlier.height
    }
  }
}

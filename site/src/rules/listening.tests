import ./helpers { attempt, times }
import ./voices { Voice }

fn first_lean(written: Int, voice: Voice, answer: Int) -> Lean {
  lean(attempt(written, voice, answer).syllable(:first))
}

test "a slip leans toward the voice if it's higher in a high voice, or lower in a low one" {
  expect first_lean(31, :chick, 11) == :toward_voice
  expect first_lean(41, :bear, 31) == :toward_voice
  expect first_lean(31, :bear, 21) == :away_from_voice
  expect first_lean(11, :rabbit, 41) == :away_from_voice
  expect first_lean(31, :fox, 11) == :neither
  expect first_lean(21, :chick, 41) == :neither
  expect first_lean(33, :bear, 33) == :neither
}

// The word is always 2–4, in a low voice and then a high one.
fn rounds(count: Int, low_answer: Int, high_answer: Int) -> List<Attempt> {
  times(count, [attempt(24, :bear, low_answer), attempt(24, :chick, high_answer)])
}

test "three words at each end are enough for a verdict" {
  expect evidence([]).verdict() == :unknown
  expect evidence(rounds(2, 33, 11)).verdict() == :unknown
  expect evidence(rounds(3, 33, 11)).verdict() == :height
  expect evidence(rounds(3, 24, 24)).verdict() == :shape
}

test "going by height at just one end is noticed" {
  expect evidence(rounds(5, 24, 11)).verdict() == :height
  expect evidence(rounds(5, 33, 24)).verdict() == :height
}

test "slips in one contrast aren't put down to height, in either direction or position" {
  expect evidence(rounds(5, 34, 24)).verdict() == :mixed
  expect evidence(times(3, [attempt(12, :bear, 42), attempt(42, :chick, 12)])).verdict() == :mixed
  expect evidence(times(3, [attempt(12, :bear, 42), attempt(24, :chick, 21)])).verdict() == :mixed
}

test "slips that don't follow the voice aren't put down to height" {
  expect evidence(rounds(5, 11, 11)).verdict() == :mixed
  expect evidence(rounds(5, 42, 42)).verdict() == :mixed
  expect evidence(rounds(5, 24, 33)).verdict() == :mixed
}

test "five leaning slips are enough, and four aren't" {
  four = [attempt(24, :bear, 33), attempt(24, :chick, 11)][..] + rounds(2, 24, 24)
  expect evidence(four).verdict() == :mixed
  expect evidence(four + [attempt(24, :ox, 34)]).verdict() == :height
}

test "exactly a fifth of the syllables is enough, and the middle voices don't dilute it" {
  eight = rounds(2, 33, 11)
  expect evidence(eight + rounds(8, 24, 24)).verdict() == :height
  seven = rounds(1, 33, 11) + rounds(1, 33, 14)
  expect evidence(seven + rounds(7, 24, 24)).verdict() == :shape
  expect evidence(seven + times(16, [attempt(24, :fox, 24)])).verdict() == :unknown
  expect evidence(seven + rounds(1, 24, 24) + times(14, [attempt(24, :fox, 24)])).verdict()
    == :height
}

// Swapping a rise and a fall leans neither way, so only the scores decide.
test "three quarters right at each end is following the shape, and any less at either isn't" {
  expect evidence(rounds(5, 44, 44) + rounds(5, 24, 24)).verdict() == :shape
  (low, high) = each((44, 24), (24, 44))
  expect evidence(rounds(3, low, high) + rounds(2, 24, 24)).verdict() == :mixed  // 7 of 10
  expect evidence(rounds(5, low, high) + rounds(4, 24, 24)).verdict() == :mixed  // 13 of 18
}

test "plenty of words at one end don't make up for too few at the other" {
  (plenty, few) = each((Voice.ox, Voice.rabbit), (Voice.rabbit, Voice.ox))
  history = times(15, [attempt(24, plenty, 24)]) + times(2, [attempt(24, few, 24)])
  expect evidence(history).verdict() == :unknown
  expect evidence(history + [attempt(24, few, 24)]).verdict() == :shape
}

test "in a tie, just one contrast is set aside" {
  history = [
    attempt(22, :bear, 33), attempt(44, :chick, 11), attempt(21, :ox, 31),
    attempt(12, :rabbit, 12), attempt(14, :bear, 14), attempt(41, :chick, 11),
  ]
  expect evidence(history).verdict() == :height
}

test "slips beyond one contrast must still be five, a fifth, and four times those that lean away" {
  four = [attempt(24, :bear, 33), attempt(24, :chick, 11)]
  six = four[..] + [attempt(24, :ox, 33)]
  expect evidence(four[..] + rounds(2, 24, 24)).verdict() == :mixed
  expect evidence(six + rounds(6, 24, 24)).verdict() == :height
  expect evidence(six + rounds(7, 24, 24)).verdict() == :shape
  expect evidence(six + rounds(2, 24, 24) + [attempt(24, :ox, 14)]).verdict() == :height
  expect evidence(six + rounds(2, 24, 24) + [attempt(24, :ox, 11)]).verdict() == :mixed
}

// This tallies the slips by their two tones' numbers, and knows nothing of the table of contrasts.
test "all but the largest tally of leaning slips is left" (history: List<Attempt>) {
  var tallies = Map<(Int, Int), Int>()
  for slip in syllables_of(history[max(0, history.size - 20)..]) {
    if lean(slip) != :toward_voice { continue }
    (heard, pick) = (slip.heard.number, slip.pick.number)
    tallies.get_or_insert((min(heard, pick), max(heard, pick)), 0) += 1
  }

  counts = tallies.values()
  expect evidence(history).beyond_one_contrast == counts.sum() - (counts.max() else 0)
}

test "only the latest twenty words count" {
  expect evidence(rounds(30, 33, 11) + rounds(9, 24, 24)) == Evidence {
    low: Score { right: 18, total: 20 },
    high: Score { right: 18, total: 20 },
    toward_voice: 4,
    away_from_voice: 0,
    beyond_one_contrast: 3,
  }
}

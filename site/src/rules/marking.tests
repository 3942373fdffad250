import ./helpers { pair }

fn marks(written: Int, answer: Int) -> List<Bool> {
  Position.all.map(position => accepts(pair(written), position, pair(answer).at(position)))
}

test "each syllable is marked separately" {
  expect marks(14, 14) == [true, true]
  expect marks(14, 12) == [true, false]
  expect marks(14, 44) == [false, true]
  expect marks(14, 41) == [false, false]
}

test "both readings of a rise and a dip are accepted, whichever word it was" {
  expect marks(each(23, 33), each(23, 33)) == [true, true]
}

test "the other reading doesn't excuse any other slip" {
  expect marks(33, 32) == [true, false]
  expect marks(33, 13) == [false, true]
  expect marks(21, 31) == [false, true]
  expect marks(32, 22) == [false, true]
}

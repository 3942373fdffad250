import ./helpers { pair }

test "the list has four words for each pair, in order" {
  expect words.size == 64
  for i, listed in words { expect listed.written == tones.all_pairs[i / 4] }
}

test "a word is written with its dictionary tones" {
  expect words_with(pair(33)).map(it => it.meaning) == ["hello", "fruit", "umbrella", "tiger"]
  expect words_with(pair(42)).map(it => it.first) == ["wèn", "dà", "lǜ", "tài"]
}

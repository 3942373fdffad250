import ./helpers { pair }

test "the list has four words for each pair, in order" {
  expect all_words.size == 64
  for i, listed in all_words { expect listed.written == tones.all_pairs[i / 4] }
}

test "a word is written with its dictionary tones" {
  expect with_tones(pair(33)).map(it => it.meaning) == ["hello", "fruit", "umbrella", "tiger"]
  expect with_tones(pair(42)).map(it => it.first) == ["wèn", "dà", "lǜ", "tài"]
}

test "each listed word reads back from its spelling, and is the same as no other" {
  for listed in all_words {
    found = pinyin.syllables(listed.spelling())
    expect found.map(it => it.text) == [listed.first, listed.second]
    expect found.filter_map(it => it.tone) == [listed.written.first, listed.written.second]
    expect all_words.count(it => it.is_same(listed)) == 1
  }
}

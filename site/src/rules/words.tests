import ./helpers { pair }

test "the list has four words for each pair, in order" {
  expect words.size == 64
  for i, listed in words { expect listed.written == tones.all_pairs[i / 4] }
}

test "a word is written with its dictionary tones" {
  expect words_with(pair(33)).map(it => it.meaning) == ["hello", "fruit", "umbrella", "tiger"]
  expect words_with(pair(42)).map(it => it.first) == ["wèn", "dà", "lǜ", "tài"]
}

test "each listed word reads back from its spelling, and is the same as no other" {
  for listed in words {
    found = pinyin.syllables(listed.spelling())
    expect found.map(it => it.text) == [listed.first, listed.second]
    expect found.filter_map(it => it.tone) == [listed.written.first, listed.written.second]
    expect words.count(it => it.is_same(listed)) == 1
  }
}

expect word("", "Xī", "ān", "").spelling() == "Xī'ān"

test "words are the same by their syllables and dictionary tones alone" {
  hello = word("你好", "nǐ", "hǎo", "hello")
  expect hello.is_same(word("", "Nǐ", "haǒ", "hi"))
  expect not hello.is_same(word("你好", "ní", "hǎo", "hello"))
  expect not word("", "fǎn", "gǎn", "").is_same(word("", "fǎng", "ǎn", ""))
  expect not word("", "lǜ", "chá", "").is_same(word("", "lù", "chá", ""))
}

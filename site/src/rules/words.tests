import ./helpers { pair }

fn word(first: Str, second: Str, tones: Int) -> Word {
  Word { characters: "", first, second, meaning: "", written: pair(tones) }
}

expect word("Xī", "ān", 11).spelling() == "Xī'ān"

test "words are the same by their syllables and dictionary tones alone" {
  hello = Word { ..word("nǐ", "hǎo", 33), characters: "你好", meaning: "hello" }
  expect hello.is_same(Word { ..word("Nǐ", "haǒ", 33), meaning: "hi" })
  expect not hello.is_same(Word { ..hello, first: "ní", written: pair(23) })
  expect not word("fǎn", "gǎn", 33).is_same(word("fǎng", "ǎn", 33))
  expect not word("lǜ", "chá", 42).is_same(word("lù", "chá", 42))
}

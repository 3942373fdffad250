// Each syllable and its tone, with 0 for a neutral one.
fn read_as(typed: Str) -> Text {
  syllables(typed).map(it => "{it.text} {it.tone?.number else 0}").join(", ")
}

test "syllables are parted by a space, an apostrophe, a number or the next consonant" {
  (typed, wanted) = each(
    ("lǎoshī", "lǎo 3, shī 1"),
    ("ni3 hao3", "nǐ 3, hǎo 3"),
    ("lv4cha2", "lǜ 4, chá 2"),
    ("Xī’ān", "Xī 1, ān 1"),
    ("xi1an1", "xī 1, ān 1"),
    ("fǎngǎn", "fǎn 3, gǎn 3"),
    ("fāng'àn", "fāng 1, àn 4"),
    ("fang1an4", "fāng 1, àn 4"),
    ("Zhōngguó", "Zhōng 1, guó 2"),
    ("kěnéng", "kě 3, néng 2"),
    ("érqiě", "ér 2, qiě 3"),
    ("yìdiǎnr", "yì 4, diǎnr 3"),
    ("nǐhao3", "nǐ 3, hǎo 3"),
    ("LAO3SHĪ", "LǍO 3, SHĪ 1"),
    ("túshūguǎn", "tú 2, shū 1, guǎn 3"),
    ("xiān", "xiān 1"),
    (" ", ""),
  )
  expect read_as(typed) == wanted
}

test "a number puts its mark where standard pinyin has it" {
  typed = "liu2 xue2 Gui4 zhou1 guo2 xiao3 bei3 er4 Ou1 lve4 nü3 NV3 xiong2"
  expect syllables(typed).map(it => it.text).join(" ")
    == "liú xué Guì zhōu guó xiǎo běi èr Ōu lüè nǚ NǙ xióng"
}

test "a syllable with no tone, or with 5 or 0, is neutral" {
  expect read_as(each("māma", "ma1 ma", "ma1ma5", "ma1ma0")) == "mā 1, ma 0"
}

test "tones and spelling are taken as typed" {
  expect read_as("bu4shi4") == "bù 4, shì 4"
  expect read_as("haǒ jv4") == "haǒ 3, jǜ 4"
  expect read_as("biang2 fong1") == "biáng 2, fōng 1"
}

test "loose accents and a Chinese keyboard's wide letters are read like any others" {
  expect read_as(each("lu\u{308}\u{300}cha\u{301}", "lv\u{300} chá", "ｌｖ４\u{3000}ｃｈａ２"))
    == "lǜ 4, chá 2"
}

test "what isn't pinyin is refused" {
  typed =
    each("ni6 hao3", "ni33", "ni 3", "nǐ-hǎo", "nǐhǎo!", "你好", "zh", "ńg", "nä3", "\u{304}a")
  expect syllables(typed) fails :not_pinyin
}

test "a syllable can't have two tones" {
  expect syllables(each("Xīān", "hǎo3", "mā5", "nǚer2")) fails :two_tones
}

test "no text makes the reader panic, and each syllable that it gives reads as itself" (
  choices: List<u8>,
) {
  pieces = ["zh", "n", "g", "a", "u", "V", "ǎ", "ü", "\u{301}", "\u{308}", "1", "5", " ", "’", "好"]
  typed = choices.map(it => pieces[Int(it) % pieces.size]).join("")
  for syllable in syllables(typed) catch _ { return } {
    expect syllables(syllable.text) == [syllable]
  }
}

expect letters_of("LǛ") == letters_of("lǘ") and letters_of("lǘ") != letters_of("lú")

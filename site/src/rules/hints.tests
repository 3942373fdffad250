import ./helpers { assigned }

fn word_of(line: Str) -> Word { assigned("Lesson 4", line).words[0] }

test "a suggestion is the whole word, which can be typed back and then gets no hint" {
  (characters, typed, wanted) = each(
    ("不是", "bùshì", "búshì"),
    ("不爱", "Bu4ai4", "Bú'ài"),
    ("1.不对", "BU4 DUI4", "BÚDUÌ"),
    ("一天", "yī tiān", "yìtiān"),
    ("一直", "Yīzhí", "Yìzhí"),
    ("一起", "yīqǐ", "yìqǐ"),
    ("一律", "yi1lv4", "yílǜ"),
    ("\u{2f00}定", "yīdìng", "yídìng"),
  )
  retyped = word_of("{characters} {wanted}")
  expect suggestion(word_of("{characters} {typed}"))?.word == retyped
  expect retyped.spelling() == wanted and hint(retyped) is none
}

test "only bù before a fourth tone, and yī, get a hint, and only as 不 and 一 at the start" {
  var hinted = List<Text>()
  for characters in ["不好", "一起", "部队", "医生", "第一", "要不", "T一", ""] {
    for letters in ["bu", "yi", "yin", "fou"] {
      for tones in 0..16 {
        line = "{characters} {letters}{tones / 4 + 1}ma{tones % 4 + 1}"
        if suggestion(word_of(line))?.word is some(said) { hinted.push("{line} {said.spelling()}") }
      }
    }
  }

  expect hinted == [
    "不好 bu4ma4 búmà",
    "一起 yi1ma1 yìmā",
    "一起 yi1ma2 yìmá",
    "一起 yi1ma3 yìmǎ",
    "一起 yi1ma4 yímà",
  ]
}

import ./helpers { assigned, made_up_lines, pair }

fn faults(lines: Str) -> List<(Int, Fault)> {
  Draft("Lesson 4", lines).problems.filter_map(problem => match problem {
    :bad_line(line, fault) => some((line.number, fault))
    else => none
  })
}

test "words are read with marks or numbers, and keep an apostrophe where they need one" {
  set = assigned(
    "Lesson 4",
    """
      老师 lǎoshī = teacher
      ni3 hao3 = hello
      lv4cha2
      Xī’ān
      fǎngǎn
      fāng'àn
      liu2xue2
      Gui4 zhou1
      """,
  )
  expect set.words.map(it => "{it.first} {it.second} {it.written.numbers()}") == [
    "lǎo shī 3–1", "nǐ hǎo 3–3", "lǜ chá 4–2", "Xī ān 1–1",
    "fǎn gǎn 3–3", "fāng àn 1–4", "liú xué 2–2", "Guì zhōu 4–1",
  ]
  expect set.words.map(it => it.spelling())
    == ["lǎoshī", "nǐhǎo", "lǜchá", "Xī'ān", "fǎngǎn", "fāng'àn", "liúxué", "Guìzhōu"]
  expect set.words[..3].map(it => "{it.characters}/{it.meaning}") == ["老师/teacher", "/hello", "/"]
}

test "the characters come before the pinyin, and the meaning is all that follows the first =" {
  (line, characters, meaning) = each(
    ("老师lǎoshī=teacher", "老师", "teacher"),
    ("\u{3000}老 师\tlao3 shi1 ＝ teacher\u{a0}\r\n", "老 师", "teacher"),
    ("T恤 lǎoshī =", "T恤", ""),
    (`lǎoshī = to be = 是, "is"`, "", `to be = 是, "is"`),
  )
  expect assigned("Lesson 4", line).words
    == [Word { characters, first: "lǎo", second: "shī", meaning, written: pair(31) }]
}

test "each bad line is reported by its number, which counts the blank ones" {
  lines = "māma\nxie4xie5\ntúshūguǎn\nhǎo\nlǎoshī\n\nLAO3 SHI1"
  expect faults(lines)
    == [(1, :neutral), (2, :neutral), (3, :not_two(3)), (4, :not_two(1)), (7, :repeats(5))]
  draft = Draft("Lesson 4", lines)
  expect draft.assignment is none and draft.words.map(it => it.spelling()) == ["lǎoshī"]
}

test "a line is unreadable if its pinyin is missing or out of place" {
  line = each("老师", "= teacher", "lǎoshī 老师", "1. lǎoshī", "1. 老师 lǎoshī", "lǎoshī: teacher")
  expect faults(line) == [(1, :unreadable(:not_pinyin))]
}

test "a word's characters may hold one Latin letter with no tone, and no more" {
  for characters in ["T恤", "Ｔ恤", "Ü恤", "2.T恤", "3D眼", "老师/老師", "1.学生"] {
    expect assigned("Lesson 4", "{characters} lǎoshī").words[0].characters == characters
  }

  for characters in ["AA制", "T恤/T卹", "A4纸", "É恤", "nǐhǎo 老师", "老师 lǎoshī 学生"] {
    expect faults("{characters} lǎoshī") == [(1, :several_words)]
  }
}

expect faults("Xīān") == [(1, :unreadable(:two_tones))]

test "a word repeats the first line that had it, whatever their characters and meanings" {
  long = "m".repeat(61)
  expect faults("老师 lǎoshī = {long}\nLao3shi1 = wet\nlǎoshí\nlaǒ shī")
    == [(1, :long_meaning), (2, :repeats(1)), (4, :repeats(1))]
}

test "homework needs a title of up to 60 characters, and 1 to 30 words" {
  expect Draft(each("", " \u{3000}"), "lǎoshī").problems == [:no_title]
  expect Draft("Lesson 4", "\n \n").problems == [:no_words]
  expect Draft("Lesson 4", made_up_lines(31)).problems == [:too_many(31)]
  expect Draft("t".repeat(61), "lǎoshī").problems == [:long_title]
}

test "the limits count characters, and not bytes" {
  full = each("m", "好", "a\u{30c}", "👩‍🏫").repeat(60)
  set = assigned(" {full} ", made_up_lines(30, meaning: full) + "\n\n")
  expect set.title == full and set.words.map(it => it.meaning) == List.filled(30, full)
}

test "whatever is typed, every line that isn't blank is a word or a problem" (choices: List<u8>) {
  pieces = [
    "lǎo",
    "shi1",
    "Shī",
    "an4",
    "ma",
    " ",
    "'",
    "=",
    "好",
    "\n",
    "\n",
    "\r",
    "\u{301}",
    "?",
  ]
  typed = choices.map(it => pieces[Int(it) % pieces.size]).join("")
  expect Draft("Lesson 4", typed).words.size + faults(typed).size
    == typed.lines().count(it => not it.is_blank())
}

// A word's characters and its pinyin, in each way that a tutor may type them.
const typed_words: List<(Text, Text)> = [
  ("老师", "lǎoshī"),
  ("中国", "Zhong1 guo2"),
  ("绿茶", "ｌｖ４ｃｈａ２"),
  ("T恤", "tīxù"),
  ("妈妈", "māma"),
  ("吗", "ma"),
  ("饿", "è"),
  ("饿", "e\u{300}"),
  ("饿", "E4"),
  ("饿", "ｅ４"),
  ("啊", "a5"),
  ("哦", "ŏ"),
  ("雨", "ǚ"),
  ("鱼", "ü2"),
]

test "however words are typed and parted, a line that has several gives no homework" (
  picks: List<(u8, u8, Bool)>,
  last: u8,
) {
  partings = ["", " ", "，", ", ", "/", "、", "；", "\t", "\r", "\u{2028}", "(", " 2.", "和"]
  (characters, spelling) = typed_words[Int(last) % 4]
  var line = "{characters} {spelling}"
  expect faults(line).is_empty()
  for (word, parting, is_spaced) in picks {
    (earlier, its_spelling) = typed_words[Int(word) % typed_words.size]
    gap = if is_spaced { " " } else { "" }
    line = "{earlier}{gap}{its_spelling}{partings[Int(parting) % partings.size]}{line}"
    draft = Draft("Lesson 4", "{line} = both")
    expect draft.assignment is none
    expect draft.problems.map(it => it.text().ends_with("Put one word on each line.")) == [true]
  }
}

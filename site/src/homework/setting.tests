import test_tabs { BrowserTab, css, open_tab }
import ../helpers { FakeFonts, entry, open_as, saved_record, type_homework }
import ../parts/fonts { Fonts }
import ../rules/helpers as rules { after_answers, assigned, attempt, made_up_lines }
import ../sound/helpers as sound { FakeSpeaker, tones_heard }
import ../sound/speaker { Speaker }

with test_tabs, Speaker = FakeSpeaker {}, Fonts = FakeFonts {}

fn copied_homework(tab: BrowserTab) -> links.Link {
  tab.click("Copy the link")
  expect tab.copied() == tab.value("The link")
  links.read(tab.value("The link").cut('#').1 else "")
}

fn has_no_link(tab: BrowserTab) -> Bool {
  tab.is_disabled("Copy the link") and tab.count(css("input[readonly]")) == 0
}

test "the words are previewed and give a link, and the tutor's own record is as it was" {
  tab = open_as(after_answers([attempt(31, :bear, 31)]))
  record = saved_record(tab)
  typed =
    "老师 lǎoshī = teacher\nni3 hao3 = hello\nlv4cha2\nXī’ān\nfǎngǎn\nfāng'àn\nliu2xue2\nGui4 zhou1"
  type_homework(tab, "Lesson 4", typed)
  expect tab.texts(css(".preview .word span")) == [
    "老师", "lǎoshī", "“teacher”", "nǐhǎo", "“hello”", "lǜchá",
    "Xī'ān", "fǎngǎn", "fāng'àn", "liúxué", "Guìzhōu",
  ]
  expect tab.texts(css(".preview .reading")) == [
    "lǎo shī 3–1", "nǐ hǎo 3–3", "lǜ chá 4–2", "Xī ān 1–1",
    "fǎn gǎn 3–3", "fāng àn 1–4", "liú xué 2–2", "Guì zhōu 4–1",
  ]
  expect tab.count(css(".problems li")) == 0
  expect copied_homework(tab) == :offers(assigned("Lesson 4", typed))
  expect saved_record(tab) == record and tab.stored_keys(:local) == ["student"]
}

test "each bad line is reported by its number and its reason, and there's no link" {
  tab = open_tab("/")
  type_homework(tab, "Lesson 4", "māma\nxie4xie5\ntúshūguǎn\nhǎo\nlǎoshī\n\nLAO3 SHI1\nni3-hao3")
  neutral = "has a neutral tone. Each syllable needs a tone mark, or a number from 1 to 4."
  expect tab.texts(css(".problems li")) == [
    "Line 1, “māma”, {neutral}",
    "Line 2, “xie4xie5”, {neutral}",
    "Line 3, “túshūguǎn”, isn’t two syllables. It has 3.",
    "Line 4, “hǎo”, isn’t two syllables. It has 1.",
    "Line 7, “LAO3 SHI1”, repeats line 5.",
    "Line 8, “ni3-hao3”, can’t be read. Write it like 老师 lǎoshī = teacher, or lao3shi1.",
  ]
  expect has_no_link(tab)
}

test "a link goes as soon as anything is wrong, and the page says why" {
  long = "m".repeat(61)
  (typed_title, typed, reason) = each(
    ("", "lǎoshī", "The homework needs a title."),
    ("Lesson 4", "\n", "The homework needs at least one word."),
    ("Lesson 4", made_up_lines(31), "There are 31 words, and homework can have at most 30."),
    (long, "lǎoshī", "The title has more than 60 characters."),
    (
      "Lesson 4",
      "lǎoshī={long}",
      "Line 1, “lǎoshī={long}”, has a meaning of more than 60 characters.",
    ),
  )
  tab = open_tab("/")
  type_homework(tab, "Lesson 3", "nǐhǎo")
  expect not has_no_link(tab)
  type_homework(tab, typed_title, typed)
  expect tab.texts(css(".problems li")) == [reason] and has_no_link(tab)
}

test "what's typed outlasts a look at another screen, and the link is to the page alone" {
  tab = open_tab("/?from=chat")
  type_homework(tab, "Lesson 4", "lǎoshī")
  for label in ["Compare voices", "Set homework"] { tab.click(label) }
  expect copied_homework(tab) == :offers(assigned("Lesson 4", "lǎoshī"))
  expect tab.value("The link").starts_with("http") and tab.value("The link").contains("/#homework=")
}

test "a line with several words is reported, and there's no link" {
  tab = open_tab("/")
  typed = [
    "老师 lǎoshī，学生 xuéshēng",
    "你好 nǐhǎo",
    "手机 shǒujī/电话 diànhuà",
    "老师lao3shi1、中国zhong1guo2",
    "饿è，米饭 mǐfàn",
  ]
  type_homework(tab, "Lesson 4", typed.join("\n"))
  reason = "has pinyin or other letters among its characters. Put one word on each line."
  expect tab.texts(css(".problems li"))
    == [1, 3, 4, 5].map(number => "Line {number}, “{typed[number - 1]}”, {reason}")
  expect has_no_link(tab) and tab.texts(css(".preview .spelling")) == ["nǐhǎo"]
}

test "one word's characters may have a letter, a variant or a number, and its meaning anything" {
  tab = open_tab("/")
  typed = "T恤 tīxù\n老师/老師 lǎoshī\n1.学生 xuéshēng = student, as in 大学生 dàxuéshēng"
  type_homework(tab, "Lesson 4", typed)
  expect tab.count(css(".problems li")) == 0
  :offers(set) = copied_homework(tab) else panic("the link gives no homework")
  expect set.words.map(it => "{it.characters} {it.written.numbers()} {it.meaning}")
    == ["T恤 1–4 ", "老师/老師 3–1 ", "1.学生 2–1 student, as in 大学生 dàxuéshēng"]
}

test "two words are taken as one if the first has no pinyin, or just one letter with no tone" {
  tab = open_tab("/")
  type_homework(tab, "Lesson 4", "老师，学生 xuéshēng\n啊a，米饭 mǐfàn")
  expect tab.count(css(".problems li")) == 0
  :offers(set) = copied_homework(tab) else panic("the link gives no homework")
  expect set.words.map(it => "{it.characters} {it.written.numbers()}")
    == ["老师，学生 2–1", "啊a，米饭 3–4"]
}

test "不 and 一 get hints in the preview, but reach the student as typed and with no hint" {
  Fonts.has_chinese.answer_next(each(true, false))
  tab = open_tab("/")
  type_homework(tab, "Lesson 4", "不是 bùshì\n一定 yi1ding4\n老师 lǎoshī\n一起 yīqǐ\n一月 yīyuè")
  advice = "Here the first syllable usually changes its tone."
  in_numbers = "But yī is right in numbers and dates."
  expect [1, 2, 3, 4, 5].map(n => tab.texts(css(".preview li:nth-child({n}) .hint")).join("")) == [
    "Did you mean búshì? {advice}",
    "Did you mean yídìng? {advice} {in_numbers}",
    "",
    "Did you mean yìqǐ? {advice} {in_numbers}",
    "Did you mean yíyuè? {advice} {in_numbers}",
  ]
  expect tab.count(css(".problems li")) == 0

  students_tab = open_tab("/#{tab.value("The link").cut('#').1 else ""}", browser: "student")
  expect students_tab.count(css(".offer li")) == 5
    and not students_tab.screen().contains("Did you mean")
  students_tab.click("Take it")
  for (spelling, tones) in [("bùshì", 44), ("yīdìng", 14), ("yīqǐ", 13), ("yīyuè", 14)] {
    students_tab.click(entry(spelling))
    expect tones_heard() == tones and not students_tab.screen().contains("Did you mean")
  }
}

test "other words get no hint, and nor does a line without characters" {
  tab = open_tab("/")
  typed = "不是 búshì\n不好 bùhǎo\n部队 bùduì\n医生 yīshēng\n第一 dìyī\n一起 yìqǐ\nbùcuò"
  type_homework(tab, "Lesson 4", typed)
  expect tab.count(css(".preview li")) == 7 and tab.count(css(".hint")) == 0
}

import test_tabs { css, open_tab }
import ../helpers { FakeFonts, answer_when_dealt, note, type_homework }
import ../parts/fonts { Fonts }
import ../sound/helpers as sound { FakeSpeaker }
import ../sound/speaker { Speaker }

with test_tabs, Speaker = FakeSpeaker {}, Fonts = FakeFonts {}

const link =
  "/#homework=gmwtPfZITGVzc29uIDSjBf8JjBDoRSV_wJCCJX_AkMBEfMAdzEbogIHluIhHdGVhY2hlckRzaMSrRGzHjm-C"
    + "JX_AkMAdzMAdzEBFaGVsbG9EaMeOb0Nux5CCJX_AkMBoTsDKP0BARGNow6FDbMec.abc1b1a5"

test "the example in README.md runs as shown" {
  tutor = open_tab("/", browser: "tutor")
  type_homework(tutor, "Lesson 4", "老师 lǎoshī = teacher\nni3 hao3 = hello\nlv4cha2")
  expect tutor.texts(css(".preview .reading")) == ["lǎo shī 3–1", "nǐ hǎo 3–3", "lǜ chá 4–2"]
  tutor.click("Copy the link")
  expect (tutor.copied() else "").ends_with(link)

  tab = open_tab(link)
  tab.click("Take it")
  answer_when_dealt(tab, "lǎoshī", 31)
  expect tab.texts(css(".result strong, .homework-label")) == ["Right", "Right", "Homework"]
  expect note(tab) == """
    Mandarin Tone Ear: my last 1 word
    Shape or height, in my last 1 word: Too early to tell
    First syllable: 1 of 1 right
    Second syllable: 1 of 1 right
    Still exaggerated: Rising and dipping (Widest)
    Homework "Lesson 4": 0 of 3 passed, in 1 word since I took it
    lǎoshī 3–1: not yet, right 1 of 1
    nǐhǎo 3–3: not yet, right 0 of 0
    lǜchá 4–2: not yet, right 0 of 0
    """
}

// The page's own words, four for each pair of tones. None has a neutral tone, or 一 or 不, whose
// tones shift.
import ./pinyin
import ./tones { Pair, Tone }
import ./words { Word }

pub fn with_tones(written: Pair) -> List<Word> { all_words.filter(it => it.written == written) }

// The tones are read from the pinyin as the page is built, so the two can't disagree.
fn word(characters: Str, first: Str, second: Str, meaning: Str) -> Word {
  written = Pair { first: tone_of(first), second: tone_of(second) }
  Word { characters, first, second, meaning, written }
}

fn tone_of(syllable: Str) -> Tone {
  pinyin.marked_tones(syllable).first() else panic("a syllable has no tone mark")
}

const all_words: List<Word> = [
  word("咖啡", "kā", "fēi", "coffee"),
  word("飞机", "fēi", "jī", "airplane"),
  word("今天", "jīn", "tiān", "today"),
  word("西瓜", "xī", "guā", "watermelon"),
  word("中国", "Zhōng", "guó", "China"),
  word("欢迎", "huān", "yíng", "welcome"),
  word("公园", "gōng", "yuán", "park"),
  word("钢琴", "gāng", "qín", "piano"),
  word("铅笔", "qiān", "bǐ", "pencil"),
  word("身体", "shēn", "tǐ", "body"),
  word("机场", "jī", "chǎng", "airport"),
  word("开始", "kāi", "shǐ", "to begin"),
  word("音乐", "yīn", "yuè", "music"),
  word("工作", "gōng", "zuò", "work"),
  word("鸡蛋", "jī", "dàn", "egg"),
  word("生日", "shēng", "rì", "birthday"),
  word("熊猫", "xióng", "māo", "panda"),
  word("明天", "míng", "tiān", "tomorrow"),
  word("时间", "shí", "jiān", "time"),
  word("房间", "fáng", "jiān", "room"),
  word("学习", "xué", "xí", "to study"),
  word("银行", "yín", "háng", "bank"),
  word("足球", "zú", "qiú", "soccer"),
  word("红茶", "hóng", "chá", "black tea"),
  word("苹果", "píng", "guǒ", "apple"),
  word("牛奶", "niú", "nǎi", "milk"),
  word("游泳", "yóu", "yǒng", "to swim"),
  word("词典", "cí", "diǎn", "dictionary"),
  word("学校", "xué", "xiào", "school"),
  word("颜色", "yán", "sè", "color"),
  word("容易", "róng", "yì", "easy"),
  word("牛肉", "niú", "ròu", "beef"),
  word("老师", "lǎo", "shī", "teacher"),
  word("手机", "shǒu", "jī", "cell phone"),
  word("火车", "huǒ", "chē", "train"),
  word("北京", "Běi", "jīng", "Beijing"),
  word("草莓", "cǎo", "méi", "strawberry"),
  word("旅行", "lǚ", "xíng", "to travel"),
  word("语言", "yǔ", "yán", "language"),
  word("起床", "qǐ", "chuáng", "to get up"),
  word("你好", "nǐ", "hǎo", "hello"),
  word("水果", "shuǐ", "guǒ", "fruit"),
  word("雨伞", "yǔ", "sǎn", "umbrella"),
  word("老虎", "lǎo", "hǔ", "tiger"),
  word("米饭", "mǐ", "fàn", "cooked rice"),
  word("考试", "kǎo", "shì", "exam"),
  word("礼物", "lǐ", "wù", "gift"),
  word("跑步", "pǎo", "bù", "to run"),
  word("面包", "miàn", "bāo", "bread"),
  word("唱歌", "chàng", "gē", "to sing"),
  word("蛋糕", "dàn", "gāo", "cake"),
  word("夏天", "xià", "tiān", "summer"),
  word("问题", "wèn", "tí", "question"),
  word("大学", "dà", "xué", "university"),
  word("绿茶", "lǜ", "chá", "green tea"),
  word("太阳", "tài", "yáng", "sun"),
  word("电脑", "diàn", "nǎo", "computer"),
  word("汉语", "Hàn", "yǔ", "Chinese language"),
  word("地铁", "dì", "tiě", "subway"),
  word("跳舞", "tiào", "wǔ", "to dance"),
  word("再见", "zài", "jiàn", "goodbye"),
  word("电话", "diàn", "huà", "telephone"),
  word("睡觉", "shuì", "jiào", "to sleep"),
  word("汉字", "Hàn", "zì", "Chinese character"),
]

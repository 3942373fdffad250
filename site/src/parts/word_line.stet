// A word in characters, pinyin and English. A tutor's word may have only the pinyin.
import ../rules/words { Word }
import ./fonts { Fonts }

var has_chinese_font = Fonts.has_chinese()

pub view WordLine(word: Word, ...p) {
  <p class="word" ...>
    if @has_chinese_font and not word.characters.is_empty() {
      <span class="characters" lang="zh-Hans">{word.characters}</span>
    }
    <span class="spelling" lang="zh-Latn-pinyin">{word.spelling()}</span>
    if not word.meaning.is_empty() { <span class="meaning">"“{word.meaning}”"</span> }
  </p>
}

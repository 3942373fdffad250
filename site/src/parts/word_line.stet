// A word in characters, pinyin and English.
import ../rules/words { Word }
import ./fonts { Fonts }

var has_chinese_font = Fonts.has_chinese()

pub view WordLine(word: Word) {
  <p class="word">
    if @has_chinese_font {
      <span class="characters" lang="zh-Hans">{word.characters}</span>
    }
    <span class="spelling" lang="zh-Latn-pinyin">{word.spelling()}</span>
    <span class="meaning">"“{word.meaning}”"</span>
  </p>
}

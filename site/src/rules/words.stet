// A word of two syllables, whether it's one of the page's own or a tutor's.
import ./pinyin
import ./tones { Pair, Position }

pub data Word { characters: Text, first: Text, second: Text, meaning: Text, written: Pair }

pub fn Word.pinyin(self, position: Position) -> Str {
  if position == :first { @first } else { @second }
}

pub fn Word.spelling(self) -> Text {
  if pinyin.begins_with_vowel(@second) { "{@first}'{@second}" } else { @first + @second }
}

// Two words are the same if their syllables and tones are, ignoring capitals.
pub fn Word.is_same(self, other: Word) -> Bool {
  @written == other.written
    and pinyin.letters_of(@first) == pinyin.letters_of(other.first)
    and pinyin.letters_of(@second) == pinyin.letters_of(other.second)
}

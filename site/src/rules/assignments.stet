// The homework that a tutor sets: a title, and the lesson's words in the tutor's order.
import bytes { Bytes }
import unicode
import ./words { Word }

pub const max_words = 30
pub const max_characters = 60

pub data Assignment { title: Text, words: List<Word> }
  where not title.is_empty()
    and is_short(title)
    and 1 <= words.size <= max_words
    and words.all(word => is_short(word.meaning))
    and are_distinct(words)

pub Assignment is Bytes

// Two with the same title and words are the same homework, though one may correct the other's
// characters, meanings, capitals or order.
pub fn Assignment.is_same(self, other: Assignment) -> Bool {
  @title == other.title
    and @words.all(word => other.place_of(word) is not none)
    and other.words.all(word => @place_of(word) is not none)
}

pub fn Assignment.place_of(self, word: Word) -> Size? {
  @words.find_where(listed => listed.is_same(word))
}

// The same word as the tutor wrote it, if it's one of theirs.
pub fn Assignment.version_of(self, word: Word) -> Word? { @words[try @place_of(word)] }

// An emoji, or a letter with its accents, is one character.
pub fn is_short(text: Str) -> Bool { unicode.grapheme_count(text) <= max_characters }

fn are_distinct(listed: [Word]) -> Bool {
  listed.all(word => listed.count(other => other.is_same(word)) == 1)
}

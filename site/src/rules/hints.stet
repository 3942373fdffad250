// A dictionary gives 不 and 一 one tone each, but how they're said depends on the next syllable.
import unicode
import ./pinyin
import ./tones { Tone }
import ./words { Word }

// `caveat` says when the dictionary's tone is right after all.
data Shift { tone: Tone, caveat: Text? = none }
data Suggestion { word: Word, caveat: Text? }

const in_numbers = "But yī is right in numbers and dates."

table said_as(character: Str, letters: Str, typed: Tone, next: Tone) -> Shift? {
  "不" | "bu" | :falling | :falling => Shift { tone: :rising }
  "一" | "yi" | :level   | :falling => Shift { tone: :rising, caveat: in_numbers }
  "一" | "yi" | :level   | _        => Shift { tone: :falling, caveat: in_numbers }
  _    | _    | _        | _        => none
}

// The word as it's said, if a tutor has typed it otherwise.
fn suggestion(word: Word) -> Suggestion? {
  // It changes the first tone and no other, and never to one that's heard as the typed one.
  claim if result?.word is some(said) {
    said.second == word.second
      and said.written.second == word.written.second
      and said.written.spoken().first != word.written.spoken().first
  }

  // A line may be numbered, as in 1.不是, and 一 may have been copied as the radical that looks
  // like it.
  characters = unicode.nfkc(word.characters)
  (_, from_first) = unicode.split_prefix_where(characters, c => not unicode.is_letter(c))
  (typed, next) = (word.written.first, word.written.second)
  shift = try said_as(from_first.first_chars(1), pinyin.letters_of(word.first), typed, next)
  shifted = Word {
    ..word,
    first: pinyin.with_other_tone(word.first, typed, shift.tone),
    written: word.written.with_tone(:first, shift.tone),
  }

  Suggestion { word: shifted, caveat: shift.caveat }
}

pub fn hint(word: Word) -> Text? {
  said = try suggestion(word)
  advice = "Did you mean {said.word.spelling()}? Here the first syllable usually changes its tone."
  if said.caveat is some(caveat) { "{advice} {caveat}" } else { advice }
}

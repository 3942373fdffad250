// Reads pinyin as a tutor types it, with tone marks or numbers. It doesn't check the spelling.
import unicode
import ./tones { Tone }

// A syllable that's spelled with its tone mark. A neutral one has no tone.
pub data Spelled { text: Text, tone: Tone? }

pub type Unreadable = not_pinyin | two_tones

// The text is read with each accent as a character of its own, which follows its letter.
table accent(tone: Tone) -> Char {
  :level   => '\u{304}'
  :rising  => '\u{301}'
  :dipping => '\u{30c}'
  :falling => '\u{300}'
}

const two_dots = "\u{308}"

fn tone_marked_by(c: Char) -> Tone? { Tone.all.first_where(tone => accent(tone) == c) }

pub fn marked_tones(text: Str) -> List<Tone> {
  unicode.nfd(text).char_list().filter_map(tone_marked_by)
}

fn is_vowel(c: Char) -> Bool { c.lower_ascii() is 'a' | 'e' | 'i' | 'o' | 'u' }

fn is_consonant(c: Char) -> Bool { c.lower_ascii() is 'a'..='z' and not is_vowel(c) }

fn is_separator(c: Char) -> Bool { c.is_space() or c is '\'' | '’' | '‘' | 'ʼ' }

pub fn syllables(typed: Str) -> List<Spelled> {
  // This form also makes plain the full-width letters and digits of a Chinese keyboard.
  text = unicode.nfkd(typed).replace("v", "u{two_dots}").replace("V", "U{two_dots}")
  var found = List<Spelled>()
  for part in unicode.split_where(text, is_separator) {
    var rest = part
    while not rest.is_empty() {
      (letters, after) = first_syllable(rest)
      (number, later) = unicode.split_prefix_where(after, c => c.is_digit())
      found.push(spelled(letters, number))
      rest = later
    }
  }

  found
}

// One run of vowels, with the consonants before and after it.
data Letters { initial: Str, vowels: Str, ending: Str }

// Returns the first syllable's letters, and the text after them.
fn first_syllable(text: Str) -> (Letters, Str) {
  (initial, from_vowels) = unicode.split_prefix_where(text, is_consonant)
  if not begins_with_vowel(from_vowels) { fail Unreadable.not_pinyin }
  (vowels, from_ending) = unicode.split_prefix_where(from_vowels, c => {
    is_vowel(c) or tone_marked_by(c) is not none or "{c}" == two_dots
  })

  if vowels.lower_ascii().replace("u{two_dots}", "u").contains(two_dots) {
    fail Unreadable.not_pinyin
  }

  // A syllable that's joined on begins with a consonant, so fǎngǎn is fǎn and gǎn.
  (consonants, after) = unicode.split_prefix_where(from_ending, is_consonant)
  size = consonants.size - if begins_with_vowel(after) { initial_size(consonants) } else { 0 }
  (Letters { initial, vowels, ending: from_ending[..size] }, from_ending[size..])
}

fn initial_size(consonants: Str) -> Int {
  if ["zh", "ch", "sh"].any(it => consonants.lower_ascii().ends_with(it)) { 2 } else { 1 }
}

// `number` has any digits that followed the letters.
fn spelled(letters: Letters, number: Str) -> Spelled {
  marked = letters.vowels.char_list().filter_map(tone_marked_by)
  numbered = Tone.all.first_where(tone => "{tone.number}" == number)
  if numbered is none and number is not "" | "0" | "5" { fail Unreadable.not_pinyin }
  if marked.size + Int(not number.is_empty()) > 1 { fail Unreadable.two_tones }

  var vowels: Text = letters.vowels
  if numbered is some(tone) { vowels = with_mark(letters.vowels, tone) }
  Spelled {
    text: unicode.nfc("{letters.initial}{vowels}{letters.ending}"),
    tone: if numbered is none { marked.first() } else { numbered },
  }
}

// The mark goes on an a or an e, on the o of ou, or else on the last vowel.
fn with_mark(vowels: Str, tone: Tone) -> Text {
  lower = vowels.lower_ascii()
  at = ["a", "e", "ou"].filter_map(it => lower.bytes.find_bytes(it)).first() else vowels.size - 1
  "{vowels[..at + 1]}{accent(tone)}{vowels[at + 1..]}"
}

pub fn with_other_tone(syllable: Str, was: Tone, now: Tone) -> Text {
  unicode.nfc(unicode.nfd(syllable).replace("{accent(was)}", "{accent(now)}"))
}

// Whether Chinese characters have what may be pinyin among them: more than one Latin letter, or one
// with a tone mark or a number. Any accent but ü's dots counts, since ŏ is often typed for ǒ.
pub fn has_pinyin_among(characters: Str) -> Bool {
  text = unicode.nfkd(characters).replace(two_dots, "")
  (_, from_letter) = unicode.split_prefix_where(text, c => not is_latin(c))
  [_, next, ..] = from_letter.char_list() else return false
  next.is_digit()
    or unicode.mark_category(next) is not none
    or from_letter.char_list().count(is_latin) > 1
}

fn is_latin(c: Char) -> Bool { unicode.script(c) == :latin }

pub fn begins_with_vowel(text: Str) -> Bool {
  unicode.nfd(text.first_chars(1)).char_list().any(is_vowel)
}

// A syllable in lower case and without its tone mark, for comparing it with another.
pub fn letters_of(syllable: Str) -> Text {
  var letters = ""
  for c in unicode.nfd(syllable).chars {
    if tone_marked_by(c) is none { letters.push_char(c.lower_ascii()) }
  }

  letters
}

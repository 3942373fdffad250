// Reads what a tutor has typed, and says what's wrong with it.
import unicode
import ./assignments { Assignment, is_short, max_characters, max_words }
import ./pinyin { Unreadable }
import ./tones { Pair }
import ./words { Word }

// `words` has those of the lines that are in order, to preview even while others aren't.
pub data Draft { words: List<Word>, problems: List<Problem>, assignment: Assignment? }

pub type Problem = no_title | long_title | no_words | too_many(lines: Int) | bad_line(Line, Fault)
pub data Line { number: Int, text: Text }

pub type Fault =
  | unreadable(Unreadable)
  | several_words
  | not_two(syllables: Int)
  | neutral
  | repeats(line: Int)
  | long_meaning

pub fn Draft.new(typed_title: Str, typed_words: Str) -> Draft {
  // There's homework just when nothing is wrong, and then no line has been left out of it.
  claim (result.assignment is none) == not result.problems.is_empty()
  claim if result.assignment is some(set) {
    set.title == unicode.trim(typed_title)
      and set.words == result.words
      and set.words.size == filled_lines(typed_words).size
  }

  title = unicode.trim(typed_title)
  lines = filled_lines(typed_words)
  var problems = List<Problem>()
  if title.is_empty() { problems.push(:no_title) }
  if not is_short(title) { problems.push(:long_title) }
  if lines.is_empty() { problems.push(:no_words) }
  if lines.size > max_words { problems.push(:too_many(lines.size)) }

  var listed = List<Word>(), earlier = List<(Int, Word)>()
  for line in lines {
    word = read_word(line.text) catch fault {
      problems.push(:bad_line(line, fault))
      continue
    }

    if earlier.first_where(((_, other)) => other.is_same(word)) is some((number, _)) {
      problems.push(:bad_line(line, :repeats(number)))
    } else if not is_short(word.meaning) {
      problems.push(:bad_line(line, :long_meaning))
    } else {
      listed.push(word)
    }

    earlier.push((line.number, word))
  }

  assignment = if problems.is_empty() { some(Assignment { title, words: listed }) } else { none }
  Draft { words: listed, problems, assignment }
}

fn filled_lines(typed: Str) -> List<Line> {
  var lines = List<Line>()
  for i, line in typed.lines() {
    text = unicode.trim(line)
    if not text.is_empty() { lines.push(Line { number: i + 1, text }) }
  }

  lines
}

// Reads a line such as "老师 lǎoshī = teacher".
fn read_word(line: Str) -> Word {
  (head, tail) = unicode.split_prefix_where(line, c => c is not '=' | '＝')
  meaning = unicode.trim(tail[tail.first_chars(1).size..])

  // The characters end at the last Chinese one, since a word such as T恤 has a letter among them.
  (characters, spelling) = unicode.split_suffix_where(head, c => not is_chinese(c))

  // The pinyin is missing, or comes first as in "lǎoshī 老师", which mustn't be called two words.
  if spelling.is_blank() { fail Fault.unreadable(:not_pinyin) }

  // An earlier word ends up among the last one's characters, as in "老师 lǎoshī，学生 xuéshēng".
  if pinyin.has_pinyin_among(characters) { fail Fault.several_words }

  // What's left to refuse isn't a word, such as the "1." of "1. 学生 xuéshēng".
  if has_stray_part(characters) { fail Fault.unreadable(:not_pinyin) }

  found = pinyin.syllables(spelling) catch why { fail Fault.unreadable(why) }
  if found.is_empty() { fail Fault.unreadable(:not_pinyin) }
  [first, second] = found else fail Fault.not_two(found.size)
  written = Pair {
    first: first.tone else fail Fault.neutral,
    second: second.tone else fail Fault.neutral,
  }

  Word { characters, first: first.text, second: second.text, meaning, written }
}

// Whether spaces set apart anything that has no Chinese character in it.
fn has_stray_part(characters: Str) -> Bool {
  not unicode.words(characters).all(part => part.char_list().any(is_chinese))
}

fn is_chinese(c: Char) -> Bool { unicode.script(c) == :han }

pub fn Problem.text(self) -> Text {
  match self {
    :no_title => "The homework needs a title."
    :long_title => "The title has more than {max_characters} characters."
    :no_words => "The homework needs at least one word."
    :too_many(lines) => "There are {lines} words, and homework can have at most {max_words}."
    :bad_line(line, fault) => "Line {line.number}, “{line.text}”, {fault.text()}"
  }
}

fn Fault.text(self) -> Text {
  match self {
    :unreadable(:not_pinyin) => "can’t be read. Write it like 老师 lǎoshī = teacher, or lao3shi1."
    :unreadable(:two_tones) =>
      "can’t be read, since a syllable has two tones. Part two with an apostrophe, as in Xī'ān."
    :several_words => "has pinyin or other letters among its characters. Put one word on each line."
    :not_two(syllables) => "isn’t two syllables. It has {syllables}."
    :neutral => "has a neutral tone. Each syllable needs a tone mark, or a number from 1 to 4."
    :repeats(line) => "repeats line {line}."
    :long_meaning => "has a meaning of more than {max_characters} characters."
  }
}

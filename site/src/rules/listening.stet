// Works out whether a student follows the pitch's shape or merely its height.
//
// Someone who goes by height takes a high voice for a high tone, and a low voice for a low one. So
// their slips lean toward the voice, where a guesser's lean both ways about equally. Someone who
// only mixes up two tones can lean that way by luck, so one contrast is never enough to go on.
import ./attempts { Attempt, Syllable, syllables_of }
import ./contrasts { Contrast }
import ./scores { Score, score }
import ./tones { Height }

pub const words_in_verdict = 20

// Nothing is said until this many syllables have come in low voices, and as many in high ones.
const fewest_syllables = 6
const fewest_leaning_slips = 5
const fewest_beyond_one_contrast = 3

pub table Verdict | label: Str {
  unknown         | "Too early to tell"
  shape           | "Following the shape"
  height          | "Going by height"
  mixed           | "Still finding the shapes"
}

// What the latest words in the low and high voices show. The middle voices pull neither way.
pub data Evidence {
  low: Score,
  high: Score,
  toward_voice: Int,
  away_from_voice: Int,
  // The slips toward the voice that are left once the contrast with the most is set aside.
  beyond_one_contrast: Int,
}

pub fn evidence(history: [Attempt]) -> Evidence {
  spec recent = last_twenty(history)
  claim result.low.total == recent.count(it => it.voice.height == :low)
  claim result.low.right == recent.count(it => it.voice.height == :low and it.is_right)
  claim result.high.total == recent.count(it => it.voice.height == :high)
  claim result.high.right == recent.count(it => it.voice.height == :high and it.is_right)
  claim result.toward_voice == recent.count(it => lean(it) == :toward_voice)
  claim result.away_from_voice == recent.count(it => lean(it) == :away_from_voice)

  // The contrast that's set aside is the one that leaves the fewest.
  claim every contrast: Contrast { result.beyond_one_contrast <= left_without(contrast, recent) }
  claim any contrast: Contrast { result.beyond_one_contrast == left_without(contrast, recent) }

  syllables = syllables_of(attempts.latest(history, words_in_verdict))
  prove identical(syllables, recent)
  Evidence {
    low: score(syllables.filter(syllable => syllable.voice.height == :low)),
    high: score(syllables.filter(syllable => syllable.voice.height == :high)),
    toward_voice: syllables.count(syllable => lean(syllable) == :toward_voice),
    away_from_voice: syllables.count(syllable => lean(syllable) == :away_from_voice),
    beyond_one_contrast: Contrast.all.map(contrast => leaning_outside(contrast, syllables)).min()
      else panic("there are six contrasts"),
  }
}

// How many words the verdict is from.
pub fn words_judged(history: [Attempt]) -> Int {
  claim 2 * result == last_twenty(history).size

  min(history.size, words_in_verdict)
}

// Both syllables of each of the last 20 words. The claims don't share the code that picks them out.
pub spec fn last_twenty(history: [Attempt]) -> [Syllable] {
  claim result.size == 2 * min(history.size, 20)

  words = if history.size > 20 { history[history.size - 20..] } else { history }
  proof two_syllables_each(words)
  words.flat_map(word => [word.syllable(:first), word.syllable(:second)])
}

proof fn two_syllables_each(words: [Attempt]) {
  claim words.flat_map(word => [word.syllable(:first), word.syllable(:second)]).size
    == 2 * words.size

  if words.size > 0 { two_syllables_each(words[..words.size - 1]) }
}

spec fn left_without(contrast: Contrast, syllables: [Syllable]) -> Int {
  syllables.count(it => lean(it) == :toward_voice and not contrast.is_mixed_up_in(it))
}

// How many slips lean toward the voice without being a mix-up of this contrast's two tones.
fn leaning_outside(contrast: Contrast, syllables: [Syllable]) -> Int {
  claim result == left_without(contrast, syllables)

  syllables.count(syllable => {
    lean(syllable) == :toward_voice
      and not (contrast.has(syllable.heard) and contrast.has(syllable.pick))
  })
}

pub type Lean = toward_voice | away_from_voice | neither

pub fn lean(syllable: Syllable) -> Lean {
  // Tone 1 is the highest and tone 3 the lowest. Neither of 2 and 4 is above the other.
  spec hummed = syllable.heard.number
  spec named = syllable.pick.number
  spec is_higher = not syllable.is_right and named != hummed and (named == 1 or hummed == 3)
  spec is_lower = not syllable.is_right and named != hummed and (named == 3 or hummed == 1)
  spec is_low = syllable.voice is :bear | :ox
  spec is_high = syllable.voice is :rabbit | :chick
  claim (result == :toward_voice) == ((is_high and is_higher) or (is_low and is_lower))
  claim (result == :away_from_voice) == ((is_high and is_lower) or (is_low and is_higher))

  (heard, picked) = (Int(syllable.heard.height), Int(syllable.pick.height))
  if syllable.is_right or picked == heard or syllable.voice.height == :middle { return :neither }
  if (picked > heard) == (syllable.voice.height == :high) {
    :toward_voice
  } else {
    :away_from_voice
  }
}

pub fn Evidence.verdict(self) -> Verdict {
  // The numbers are written out as README.md gives them, so that a changed constant is noticed.
  spec is_judged = @low.total >= 6 and @high.total >= 6
  spec goes_by_height = @toward_voice >= 5
    and 5 * @toward_voice >= @low.total + @high.total
    and @toward_voice >= 4 * @away_from_voice
    and @beyond_one_contrast >= 3
  spec is_mostly_right =
    100 * @low.right >= 75 * @low.total and 100 * @high.right >= 75 * @high.total
  claim (result == :unknown) == not is_judged
  claim (result == :height) == (is_judged and goes_by_height)
  claim (result == :shape) == (is_judged and not goes_by_height and is_mostly_right)

  if min(@low.total, @high.total) < fewest_syllables { return :unknown }
  if @leans_toward_voice() { return :height }
  if is_strong(@low) and is_strong(@high) { :shape } else { :mixed }
}

// At least a fifth of all syllables slip toward the voice, and that's four times the other way.
// A few of them lie outside any one contrast.
fn Evidence.leans_toward_voice(self) -> Bool {
  @toward_voice >= fewest_leaning_slips
    and @toward_voice * 5 >= @low.total + @high.total
    and @toward_voice >= @away_from_voice * 4
    and @beyond_one_contrast >= fewest_beyond_one_contrast
}

fn is_strong(score: Score) -> Bool { score.right * 4 >= score.total * 3 }

// A student whose slips in the last 20 words all lie in one contrast is never told that they go by
// height, whichever voices those slips came in.
pub proof fn one_contrast_is_not_height(history: [Attempt], contrast: Contrast) {
  require every it in last_twenty(history) { it.is_right or contrast.is_mixed_up_in(it) }
  claim evidence(history).verdict() != :height

  prove left_without(contrast, last_twenty(history)) == 0
}

// A student who takes every low voice for tone 3 and every high one for tone 1 is found out, once
// that has cost them four rises or falls at each end. The middle voices may get any answers.
pub proof fn going_by_height_is_found(history: [Attempt]) {
  spec recent = last_twenty(history)

  require has_heard_both_ends(recent)
  require every it in recent {
    (if it.voice.height == :low { it.pick == :dipping })
      and (if it.voice.height == :high { it.pick == :level })
  }

  require rises_and_falls_missed(recent, :low) >= 4 and rises_and_falls_missed(recent, :high) >= 4

  claim evidence(history).verdict() == :height

  spec found = evidence(history)
  prove every it in recent { lean(it) != :away_from_voice }
  prove found.low.total + found.high.total <= recent.size
  prove found.away_from_voice == 0
  prove found.toward_voice
    >= rises_and_falls_missed(recent, :low) + rises_and_falls_missed(recent, :high)

  // No contrast has both ends' slips, since one end's are picks of 3 and the other's of 1.
  prove every contrast: Contrast {
    left_without(contrast, recent)
      >= rises_and_falls_missed(recent, if contrast.has(:dipping) { :high } else { :low })
  }
}

// A student who has stopped slipping in the low and high voices is told so, whatever came before.
pub proof fn following_the_shape_is_found(history: [Attempt]) {
  spec recent = last_twenty(history)

  require has_heard_both_ends(recent)
  require every it in recent { it.is_right or it.voice.height == :middle }

  claim evidence(history).verdict() == :shape

  spec found = evidence(history)
  prove found.toward_voice == 0
  prove found.low.right == found.low.total and found.high.right == found.high.total
}

// Three words have six syllables.
spec fn has_heard_both_ends(syllables: [Syllable]) -> Bool {
  syllables.count(it => it.voice.height == :low) >= 6
    and syllables.count(it => it.voice.height == :high) >= 6
}

spec fn rises_and_falls_missed(syllables: [Syllable], end: Height) -> Int {
  syllables.count(
    it => it.voice.height == end and it.heard is :rising | :falling and not it.is_right
  )
}

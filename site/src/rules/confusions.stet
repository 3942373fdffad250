// Counts a student's confusions by position and by neighboring tone.
import ./attempts { Syllable }
import ./scores { Score, score }
import ./tones { Pair, Position, Tone }

// Where a tone was heard: in which syllable, and beside which other tone.
pub data Context { position: Position, heard: Tone, neighbor: Tone }

pub fn context_of(syllable: Syllable) -> Context {
  Context { position: syllable.position, heard: syllable.heard, neighbor: syllable.neighbor }
}

pub fn Context.label(self) -> Text { "{@position.preposition} tone {@neighbor.number}" }

// The word that has `tone` in this place, beside the same neighbor.
pub fn Context.pair_with(self, tone: Tone) -> Pair {
  Pair { first: @neighbor, second: @neighbor }.with_tone(@position, tone)
}

pub fn score_at(syllables: [Syllable], position: Position) -> Score {
  score(syllables.filter(syllable => syllable.position == position))
}

// A position is "100% right" only if nothing was missed there, and "0% right" only if all was.
pub proof fn nothing_is_rounded_away(syllables: [Syllable], position: Position) {
  spec percent = score_at(syllables, position).percent()
  claim every it in syllables {
    if it.position == position {
      percent != if it.is_right { 0 } else { 100 }
    }
  }
}

pub fn score_in(syllables: [Syllable], context: Context) -> Score {
  score(syllables.filter(syllable => context_of(syllable) == context))
}

// The tone that a syllable is counted as. An accepted reading is no confusion.
fn taken_for(syllable: Syllable) -> Tone {
  if syllable.is_right { syllable.heard } else { syllable.pick }
}

// How often `heard` was taken for each of the four tones, in one position.
pub fn times_taken_for(syllables: [Syllable], position: Position, heard: Tone) -> List<Int> {
  here = syllables.filter(syllable => syllable.position == position and syllable.heard == heard)
  Tone.all.map(tone => here.count(syllable => taken_for(syllable) == tone))
}

// The tone in `context` came up `chances` times, and was taken for `pick` on `times` of them.
pub data MixUp { context: Context, pick: Tone, times: Int, chances: Int }

pub fn MixUp.label(self) -> Text { "Tone {@context.heard.number} taken for tone {@pick.number}" }

pub fn MixUp.frequency(self) -> Text { "{@times.with_noun("time", "times")} in {@chances}" }

pub fn most_frequent(syllables: [Syllable], count: Size) -> List<MixUp> {
  var found = mix_ups(syllables)
  found.truncate(count)
  found
}

// Every kind of slip that was made, with the most frequent first.
fn mix_ups(syllables: [Syllable]) -> List<MixUp> {
  var counts = Map<(Context, Tone), Int>()
  for syllable in syllables {
    if not syllable.is_right {
      counts.get_or_insert((context_of(syllable), syllable.pick), 0) += 1
    }
  }

  var found = List<MixUp>()
  for (context, pick), times in counts {
    found.push(MixUp { context, pick, times, chances: score_in(syllables, context).total })
  }

  found.sorted_by(mix_up => (-mix_up.times, mix_up.chances))
}

// The sentence that goes with a verdict, which says no more than the answers show.
import ./attempts { Attempt, Syllable, syllables_of }
import ./contrasts { Contrast }
import ./listening { last_twenty }

const fewest_mix_ups = 3

pub fn explanation(history: [Attempt]) -> Text {
  // Nobody is told that they know the tones while they keep mixing up two of them.
  claim if result.starts_with("You know the tones") {
    every contrast: Contrast { recent_mix_ups(history, contrast) < 3 }
  }

  claim if listening.evidence(history).verdict() == :shape {
    match still_mixed_up(history) {
      some(contrast) => result == reservation(contrast)
      none => result.starts_with("You know the tones")
    }
  }

  match listening.evidence(history).verdict() {
    :unknown => "It takes a few words in low voices and a few in high ones to tell."
    :shape if still_mixed_up(history) is some(contrast) => reservation(contrast)
    :shape => "You know the tones whether the voice is low or high."
    :height => "You tend to take high voices for high tones, or low voices for low ones."
    :mixed => "Some tones get past you, but the voice’s height isn’t clearly why."
  }
}

fn reservation(contrast: Contrast) -> Text {
  tones = contrast.label().lower_ascii()
  "You get most tones in low and high voices, but {tones} still get mixed up."
}

// The contrast with the most mix-ups in the last 20 words, if it has three or more.
fn still_mixed_up(history: [Attempt]) -> Contrast? {
  claim (result is none) == every contrast: Contrast { recent_mix_ups(history, contrast) < 3 }

  // A tie goes to the first.
  claim if result is some(named) {
    every other: Contrast {
      lead = recent_mix_ups(history, named) - recent_mix_ups(history, other)
      lead > 0 or (lead == 0 and Int(named) <= Int(other))
    }
  }

  syllables = syllables_of(attempts.latest(history, listening.words_in_verdict))
  prove identical(syllables, last_twenty(history))
  worst = try Contrast.all.max_by(contrast => mix_ups(syllables, contrast))
  if mix_ups(syllables, worst) >= fewest_mix_ups { worst } else { none }
}

fn mix_ups(syllables: [Syllable], contrast: Contrast) -> Int {
  claim result == syllables.count(it => contrast.is_mixed_up_in(it))

  syllables.count(it => not it.is_right and contrast.has(it.heard) and contrast.has(it.pick))
}

spec fn recent_mix_ups(history: [Attempt], contrast: Contrast) -> Int {
  last_twenty(history).count(it => contrast.is_mixed_up_in(it))
}

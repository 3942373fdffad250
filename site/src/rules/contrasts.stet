// The six pairs of tones that can be mixed up, and how each is exaggerated and then narrowed.
import json { Json }
import ./attempts { Syllable }
import ./pitch { Width }
import ./tones { Tone }
import ./voices { Voice }

// A contrast is troublesome if it's mixed up again before this many right answers.
const answers_to_forgive = 6

pub table Contrast | one: Tone | other: Tone {
  level_rising     | :level    | :rising
  level_dipping    | :level    | :dipping
  level_falling    | :level    | :falling
  rising_dipping   | :rising   | :dipping
  rising_falling   | :rising   | :falling
  dipping_falling  | :dipping  | :falling
}

pub Contrast is Json

pub fn Contrast.has(self, tone: Tone) -> Bool { tone == @one or tone == @other }

// Whether a syllable was a slip that took either of the two tones for the other.
pub spec fn Contrast.is_mixed_up_in(self, syllable: Syllable) -> Bool {
  taken = (syllable.heard, syllable.pick)
  not syllable.is_right and (taken == (@one, @other) or taken == (@other, @one))
}

pub fn Contrast.label(self) -> Text { "{@one.label} and {@other.label.lower_ascii()}" }

// A tone that was named correctly, and the voice that hummed it.
pub data Credit { tone: Tone, voice: Voice }
pub Credit is Json

// A student's work on one contrast.
pub type Training {
  pub readonly contrast: Contrast,
  pub readonly width: Width,
  // These have been earned since the width last changed or the two tones were last mixed up.
  pub readonly credits: List<Credit> = [],
  // How many more right answers it takes to forgive the latest mix-up.
  unforgiven: Int = 0,
}

pub Training is Json

// Rising against dipping troubles nearly every learner, so it doesn't wait to be found out.
pub fn Training.new(contrast: Contrast) -> Training {
  claim result.credits.is_empty()

  Training { contrast, width: if contrast == :rising_dipping { :widest } else { :natural } }
}

// Learns from a syllable that was hummed at the width `played`.
pub fn Training.record(edit self, syllable: Syllable, played: Width) {
  spec earned = Credit { tone: syllable.heard, voice: syllable.voice }
  spec counts = syllable.is_right
    and not syllable.has_two_readings
    and (old @contrast).has(syllable.heard)
    and Int(played) <= Int(old @width)
  spec credits = old @credits + [earned]
  claim @contrast == old @contrast

  // It narrows just when a right answer means that each tone has been named in two voices.
  claim (Int(@width) < Int(old @width))
    == (counts
      and old @width != :natural
      and in_two_voices(credits, @contrast.one)
      and in_two_voices(credits, @contrast.other))
  claim Int(@width) >= Int(old @width) - 1

  // Only a right answer earns a credit, and no credit is carried to another width.
  claim every credit in @credits { old @credits.has(credit) or (counts and credit == earned) }
  claim if @width != old @width { @credits.is_empty() }

  // A right answer never sets a student back, and a contrast that turns troublesome starts widest.
  claim if syllable.is_right { Int(@width) <= Int(old @width) }
  claim if old @width == :natural { @width is :natural | :widest }

  if not @contrast.has(syllable.heard) { return }
  if not syllable.is_right {
    if @contrast.has(syllable.pick) { @record_mix_up() }
    return
  }

  if @unforgiven > 0 { @unforgiven -= 1 }
  if not syllable.has_two_readings {
    @add_credit(Credit { tone: syllable.heard, voice: syllable.voice }, played)
  }
}

spec fn in_two_voices(credits: [Credit], tone: Tone) -> Bool {
  any a in credits {
    any b in credits { a.tone == tone and b.tone == tone and a.voice != b.voice }
  }
}

fn Training.record_mix_up(edit self) {
  if @unforgiven > 0 { @width = widened(@width) }
  @unforgiven = answers_to_forgive
  @credits.clear()
}

table widened(width: Width) -> Width {
  :slight => :wide
  else    => :widest
}

fn Training.add_credit(edit self, credit: Credit, played: Width) {
  // Another contrast may have had this tone played wider, which shows nothing about this width.
  if @width == :natural or Int(played) > Int(@width) { return }
  if not @credits.has(credit) { @credits.push(credit) }
  if @is_known(@contrast.one) and @is_known(@contrast.other) {
    @width = @width.narrower()
    @credits.clear()
  }
}

fn Training.is_known(self, tone: Tone) -> Bool {
  @credits.any(a => a.tone == tone and @credits.any(b => b.tone == tone and b.voice != a.voice))
}

// The voices in which a tone has been named correctly at this width.
pub fn Training.voices_for(self, tone: Tone) -> List<Voice> {
  @credits.filter(credit => credit.tone == tone).map(credit => credit.voice)
}

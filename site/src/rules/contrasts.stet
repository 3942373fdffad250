// The six pairs of tones that can be mixed up, and how each is exaggerated and then narrowed.
import json { Json }
import ./attempts { Syllable }
import ./pitch { Width }
import ./tones { Tone }
import ./voices { Voice }

// A contrast is troublesome if it's mixed up again before this many right answers.
const answers_to_forgive = 6

pub table Contrast | one: Tone | other: Tone {
  level_rising     | :level    | :rising
  level_dipping    | :level    | :dipping
  level_falling    | :level    | :falling
  rising_dipping   | :rising   | :dipping
  rising_falling   | :rising   | :falling
  dipping_falling  | :dipping  | :falling
}

pub Contrast is Json

pub fn Contrast.has(self, tone: Tone) -> Bool { tone == @one or tone == @other }

// Any two tones have just one contrast, so no mix-up goes untrained or is counted twice.
claim every a: Tone {
  every b: Tone {
    a == b or Contrast.all.count(it => it.has(a) and it.has(b)) == 1
  }
}

// Whether a syllable was a slip that took either of the two tones for the other.
pub spec fn Contrast.is_mixed_up_in(self, syllable: Syllable) -> Bool {
  taken = (syllable.heard, syllable.pick)
  not syllable.is_right and (taken == (@one, @other) or taken == (@other, @one))
}

// Whether a syllable was a right answer to either of the two tones.
pub spec fn Contrast.is_named_in(self, syllable: Syllable) -> Bool {
  syllable.is_right and (syllable.heard == @one or syllable.heard == @other)
}

pub fn Contrast.label(self) -> Text { "{@one.label} and {@other.label.lower_ascii()}" }

// A tone that was named correctly, and the voice that hummed it.
pub data Credit { tone: Tone, voice: Voice }
pub Credit is Json

// A student's work on one contrast.
pub type Training {
  pub readonly contrast: Contrast,
  pub readonly width: Width,
  // These have been earned since the width last changed or the two tones were last mixed up.
  pub readonly credits: List<Credit> = [],
  // How many more right answers it takes to forgive the latest mix-up.
  unforgiven: Int = 0,
}

pub Training is Json

// Rising against dipping troubles nearly every student, so it doesn't wait to be found out.
pub fn Training.new(contrast: Contrast) -> Training {
  claim result.contrast == contrast and result.credits.is_empty() and result.unforgiven == 0
  claim result.width
    == if (contrast.one.number, contrast.other.number) == (2, 3) {
      Width.widest
    } else {
      Width.natural
    }

  Training { contrast, width: if contrast == :rising_dipping { :widest } else { :natural } }
}

// Learns from a syllable that was hummed at the width `played`. `began` is this contrast's width
// before the word, which the word's first syllable may since have changed.
pub fn Training.record(edit self, syllable: Syllable, played: Width, began: Width) {
  claim learns(old self, self, syllable, played, began)

  if not @contrast.has(syllable.heard) { return }
  if not syllable.is_right {
    if @contrast.has(syllable.pick) { @record_mix_up(began) }
    return
  }

  if @unforgiven > 0 { @unforgiven -= 1 }
  if not syllable.has_two_readings {
    @add_credit(Credit { tone: syllable.heard, voice: syllable.voice }, played)
  }
}

// All that one syllable does to a training.
pub spec fn learns(
  was: Training,
  now: Training,
  syllable: Syllable,
  played: Width,
  began: Width,
) -> Bool {
  now.contrast == was.contrast
    and widens_fairly(was, now, syllable, began)
    and narrows_fairly(was, now, syllable, played)
    and keeps_count(was, now, syllable, played)
}

// Rule 7, for one syllable. A mix-up sets a contrast back just when the one before is unforgiven,
// and nothing else widens it. It takes six right answers on its tones to forgive a mix-up.
spec fn widens_fairly(was: Training, now: Training, syllable: Syllable, began: Width) -> Bool {
  if was.contrast.is_mixed_up_in(syllable) {
    return now.unforgiven == 6
      and now.width == if was.unforgiven > 0 { set_back(was.width, began) } else { was.width }
  }

  forgives = was.contrast.is_named_in(syllable) and was.unforgiven > 0
  now.unforgiven == was.unforgiven - Int(forgives) and Int(now.width) <= Int(was.width)
}

// To the widest if the word began at natural, or else back one step if there's a step to go back.
spec fn set_back(width: Width, began: Width) -> Width {
  if began == :natural { :widest } else { Width.all[min(Int(width) + 1, 3)] }
}

// Rule 8, for one syllable. A contrast narrows just when a right answer means that each tone has
// been named in two kinds of voice, and by one step.
spec fn narrows_fairly(was: Training, now: Training, syllable: Syllable, played: Width) -> Bool {
  earned = was.earnings(syllable, played)
  if not earned.is_empty() and was.contrast.is_mastered_by(was.credits + earned) {
    Int(now.width) == Int(was.width) - 1
  } else {
    Int(now.width) >= Int(was.width)
  }
}

// A mix-up or a change of width starts the count again. Otherwise no credit is lost or made up.
spec fn keeps_count(was: Training, now: Training, syllable: Syllable, played: Width) -> Bool {
  if was.contrast.is_mixed_up_in(syllable) or now.width != was.width {
    return now.credits.is_empty()
  }

  every credit: Credit {
    now.credits.has(credit)
      == (was.credits.has(credit) or was.earnings(syllable, played).has(credit))
  }
}

// The credit that a syllable earns, if it earns one.
pub spec fn Training.earnings(self, syllable: Syllable, played: Width) -> [Credit] {
  counts = @contrast.is_named_in(syllable)
    and not syllable.has_two_readings
    and @width != :natural
    and Int(played) <= Int(@width)
  if counts { [Credit { tone: syllable.heard, voice: syllable.voice }] } else { [] }
}

pub spec fn Contrast.is_mastered_by(self, credits: [Credit]) -> Bool {
  in_two_kinds(credits, @one) and in_two_kinds(credits, @other)
}

spec fn in_two_kinds(credits: [Credit], tone: Tone) -> Bool {
  any a in credits {
    any b in credits {
      a.tone == tone and b.tone == tone and a.voice.height != b.voice.height
    }
  }
}

fn Training.record_mix_up(edit self, began: Width) {
  if @unforgiven > 0 { @width = widened(@width, began) }
  @unforgiven = answers_to_forgive
  @credits.clear()
}

// A contrast that reached natural only in this word's first syllable was still narrowing.
table widened(width: Width, began: Width) -> Width {
  _        | :natural => :widest
  :natural | _        => :slight
  :slight  | _        => :wide
  _        | _        => :widest
}

fn Training.add_credit(edit self, credit: Credit, played: Width) {
  // Another contrast may have had this tone played wider, which shows nothing about this width.
  if @width == :natural or Int(played) > Int(@width) { return }
  if not @credits.has(credit) { @credits.push(credit) }
  if @is_known(@contrast.one) and @is_known(@contrast.other) {
    @width = @width.narrower()
    @credits.clear()
  }
}

fn Training.is_known(self, tone: Tone) -> Bool { @voices_for(tone).size == 2 }

// The earliest voice of each of the first two kinds in which a tone has been named at this width.
pub fn Training.voices_for(self, tone: Tone) -> List<Voice> {
  claim result.size <= 2 and (result.size == 2) == in_two_kinds(@credits, tone)

  first = @credits.first_where(it => it.tone == tone) else return []
  second = @credits.first_where(it => it.tone == tone and it.voice.height != first.voice.height)
    else return [first.voice]
  [first.voice, second.voice]
}

// Rule 7 in terms of the answers alone. `stages` has a training before and after each syllable of
// `run`, whose first and last are its only mix-ups. The last sets the contrast back just when fewer
// than six right answers on its tones came between the two.
pub proof fn second_mix_up_widens(
  contrast: Contrast,
  stages: [Training],
  run: [Syllable],
  began: Width,
) {
  spec last = run.size - 1

  require run.size >= 2 and goes_through(contrast, stages, run)
  require every i, it in run { contrast.is_mixed_up_in(it) == (i == 0 or i == last) }
  require widens_fairly(stages[last], stages[last + 1], run[last], began)

  spec was = stages[last].width
  spec right_answers = run[1..last].count(it => contrast.is_named_in(it))
  claim stages[last + 1].width == if right_answers < 6 { set_back(was, began) } else { was }

  right_answers_forgive(contrast, stages[1..last + 1], run[1..last])
}

// A new student's first mix-up of a contrast never widens it, whatever came before.
pub proof fn first_mix_up_is_free(contrast: Contrast, stages: [Training], run: [Syllable]) {
  spec last = run.size - 1

  require run.size >= 1 and goes_through(contrast, stages, run) and stages[0] == Training(contrast)
  require every it in run[..last] { not contrast.is_mixed_up_in(it) }

  claim Int(stages[last + 1].width) <= Int(stages[last].width)

  // There's nothing to forgive at the start, and so nothing when the mix-up comes.
  right_answers_forgive(contrast, stages[..last + 1], run[..last])
}

spec fn goes_through(contrast: Contrast, stages: [Training], run: [Syllable]) -> Bool {
  stages.size == run.size + 1
    and (every stage in stages { stage.contrast == contrast })
    and every i, syllable in run {
      any began: Width { widens_fairly(stages[i], stages[i + 1], syllable, began) }
    }
}

proof fn right_answers_forgive(contrast: Contrast, stages: [Training], run: [Syllable]) {
  require goes_through(contrast, stages, run) and stages[0].unforgiven >= 0
  require every it in run { not contrast.is_mixed_up_in(it) }

  spec right_answers = run.count(it => contrast.is_named_in(it))
  claim stages[run.size].unforgiven == max(0, stages[0].unforgiven - right_answers)

  if run.size > 0 {
    right_answers_forgive(contrast, stages[..run.size], run[..run.size - 1])
  }
}

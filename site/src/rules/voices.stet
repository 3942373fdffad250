// The six voices that hum the words, and the order in which they take turns.
import json { Json }
import random { Rng }
import ./tones { Height }

// `cents` is the middle of a voice's range, in hundredths of a semitone above the lowest voice's.
pub table Voice | label: Str | height: Height | cents: Int {
  bear          | "Bear"     | :low           | 0
  ox            | "Ox"       | :low           | 300
  panda         | "Panda"    | :middle        | 700
  fox           | "Fox"      | :middle        | 1050
  rabbit        | "Rabbit"   | :high          | 1450
  chick         | "Chick"    | :high          | 1750
}

pub Voice is Json

// A voice's height is its kind. Other claims go by the kinds, so they're spelled out here.
claim every voice: Voice {
  (voice.height == :low) == (voice is :bear | :ox)
    and (voice.height == :high) == (voice is :rabbit | :chick)
}

// A voice sits out this many words if it can, so that all six are heard about equally.
const rest_words = 3

// Chooses who hums the next word. `earlier` has the voices so far, oldest first.
pub fn next_voice(earlier: [Voice], is_alternating: Bool, edit rng: Rng) -> Voice {
  // The voice changes with every word.
  claim earlier.last() != some(result)

  // While the voices alternate, each is low or high, and never what the last one was.
  claim if is_alternating {
    result.height != :middle and earlier.last()?.height != some(result.height)
  }

  allowed = Voice.all.filter(voice => may_follow(earlier.last(), voice, is_alternating))
  resting = earlier[max(0, earlier.size - rest_words)..]
  rested = allowed.filter(voice => not resting.has(voice))
  choices = if rested.is_empty() { allowed } else { rested }
  choices[rng.below(choices.size)]
}

fn may_follow(last: Voice?, next: Voice, is_alternating: Bool) -> Bool {
  if not is_alternating { return last != some(next) }
  next.height == if last?.height == some(:low) { Height.high } else { Height.low }
}

// Each is far in pitch from the one before, which is the drill's whole point.
const sample_voices: [Voice; 6] = [:fox, :bear, :rabbit, :ox, :chick, :panda]

// Who hums something that a student has asked to hear, after `earlier` such presses.
pub fn sample_voice(earlier: Size) -> Voice { sample_voices[earlier % sample_voices.size] }

claim sample_voice(0) == :fox and every earlier: Size {
  earlier == 0
    or sample_voice(earlier) == match sample_voice(earlier - 1) {
      :fox => Voice.bear
      :bear => :rabbit
      :rabbit => :ox
      :ox => :chick
      :chick => :panda
      :panda => :fox
    }
}

// A voice from the far end of the choir, for hearing one shape at two heights.
pub fn Voice.distant(self) -> Voice {
  claim (result.cents - @cents).abs() >= 1000

  if @cents < Voice.fox.cents { :chick } else { :bear }
}

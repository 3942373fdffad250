import ../rules/hum { Glide, Sound }
import ./speaker { Speaker }

pub data FakeSpeaker {}

pub FakeSpeaker is Speaker {
  fn play(self, _sound: Sound) -> Speaker.play { :playing }
  fn hush(self) {}
}

pub fn last_sound() -> Sound {
  (Speaker.play.calls.last() else panic("nothing was played")).args.sound
}

// Names the last word's tones from its pitches alone, as in 23 for a second tone and a third.
pub fn tones_heard() -> Int {
  var digits = 0
  for glide in last_sound().glides { digits = digits * 10 + tone_of(glide) }
  digits
}

fn tone_of(glide: Glide) -> Int {
  (start, end) = (glide.hertz[0], glide.hertz[glide.hertz.size - 1])
  if end == start { return 1 }
  if end < start { return 4 }
  if glide.hertz[glide.hertz.size / 2] < start { 3 } else { 2 }
}

// How many semitones a syllable of the last word covered, from its lowest pitch to its highest.
pub fn semitones_covered(syllable: Int) -> F64 {
  hertz = last_sound().glides[syllable].hertz
  12.0 * ((hertz.max() else 1.0) / (hertz.min() else 1.0)).log2()
}

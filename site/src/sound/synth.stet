// Hums pitch glides, with Web Audio.
import browser
import ../rules/hum { Glide, Sound }
import ../rules/voices { Voice }

const loudness = 0.4
const attack_seconds = 0.04
const release_seconds = 0.05
const harmonic_count = 12

// How fast a voice's overtones fade, and the frequency above which they're muffled. The low voices
// have the strongest overtones, since a small loudspeaker can't play their fundamentals.
table timbre(voice: Voice) -> (F64, F64) {
  :bear   => (0.9, 850.0)
  :ox     => (0.8, 1150.0)
  :panda  => (1.4, 1000.0)
  :fox    => (1.1, 1500.0)
  :rabbit => (1.9, 1400.0)
  :chick  => (1.5, 2000.0)
}

// Schedules a word for the time `start`, and returns the volume control that it plays through.
pub fn schedule(context: BaseAudioContext, sound: Sound, start: F64) -> GainNode {
  output = GainNode(context, gain: loudness)
  for glide in sound.glides {
    syllable(context, sound.voice, glide, start + seconds(glide.start_ms)).connect(output)
  }

  // This comes last, so that no part of a word sounds if the browser throws while it's being made.
  output.connect(context.destination)
  output
}

fn syllable(context: BaseAudioContext, voice: Voice, glide: Glide, start: F64) -> AudioNode {
  length = seconds(glide.length_ms)
  (fade, cutoff) = timbre(voice)

  throat = OscillatorNode(context, periodic_wave: overtones(context, fade))
  throat.frequency.set_value_curve_at_time(glide.hertz, start, length)
  throat.start(start)
  throat.stop(start + length)

  // The sound brightens as it begins, like an "m" that opens a little.
  mouth = BiquadFilterNode(context, type: :lowpass, q: 2.0)
  mouth.frequency.set_value_at_time(cutoff * 0.45, start)
  mouth.frequency.exponential_ramp_to_value_at_time(cutoff, start + 0.12)

  breath = envelope(context, start, length)
  throat.connect(mouth)
  mouth.connect(breath)
  breath
}

fn overtones(context: BaseAudioContext, fade: F64) -> PeriodicWave {
  strengths = List.filled_by(harmonic_count + 1, n => if n == 0 { 0.0 } else { F64(n).pow(-fade) })
  PeriodicWave(context, imag: strengths)
}

// Every tone swells and fades alike, which leaves pitch as the only clue.
fn envelope(context: BaseAudioContext, start: F64, length: F64) -> GainNode {
  node = GainNode(context, gain: 0.0)
  node.gain.set_value_at_time(0.0, start)
  node.gain.linear_ramp_to_value_at_time(1.0, start + attack_seconds)
  node.gain.linear_ramp_to_value_at_time(0.85, start + length - release_seconds)
  node.gain.linear_ramp_to_value_at_time(0.0, start + length)
  node
}

fn seconds(ms: Int) -> F64 { F64(ms) / 1000.0 }

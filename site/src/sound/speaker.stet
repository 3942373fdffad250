// The page's loudspeaker. It's a port, so that a test can listen in.
import browser
import tasks
import ../rules/hum { Sound }
import ./synth

// Sound is scheduled a little ahead, so that its beginning isn't clipped.
pub const lead_ms = 80

pub port Speaker {
  // Begins a word, in place of any that's still sounding.
  play(sound: Sound) within 3s -> playing | unavailable
  hush()
}

pub data WebSpeaker {}

// A browser allows sound only after a click or a key press, so this is made for the first word.
var audio: AudioContext? = none
var output: GainNode? = none

pub WebSpeaker is Speaker {
  // A browser may throw from any call of Web Audio, and that's a panic.
  fn play(self, sound: Sound) -> Speaker.play {
    await tasks.isolated(() => await begin(sound)) catch _ { :unavailable }
  }

  fn hush(self) { fade_out() }
}

fn begin(sound: Sound) -> Speaker.play {
  if @audio is none and window.supports("AudioContext") { @audio = AudioContext() }
  context = @audio else return :unavailable
  if context.state != :running {
    await context.resume() catch _ { return :unavailable }
  }

  fade_out()
  @output = synth.schedule(context, sound, context.current_time + F64(lead_ms) / 1000.0)
  :playing
}

// Cutting a sound off at once would click.
fn fade_out() {
  node = @output else return
  node.gain.set_target_at_time(0.0, node.context.current_time, 0.01)
  @output = none
}

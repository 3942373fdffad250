// Plays words, and keeps track of which syllable is sounding, for the views to follow.
import ../rules/hum { Hum, gap_ms }
import ../rules/tones { Position }
import ./speaker { Speaker, lead_ms }

pub var playing: Hum? = none
pub var syllable: Position? = none
pub var has_failed = false

pub action play(hum: Hum) {
  restart if running

  (@playing, @syllable) = (none, none)
  @has_failed = await Speaker.play(hum.sound()) is not :playing
  if @has_failed { return }

  @playing = hum
  await sleep(Duration.from_ms(lead_ms))
  for position in Position.all {
    @syllable = position
    await sleep(Duration.from_ms(hum.syllable_ms()))
    @syllable = none
    await sleep(Duration.from_ms(gap_ms))
  }

  @playing = none
}

pub fn stop() {
  play.stop()
  Speaker.hush()
  (@playing, @syllable) = (none, none)
}

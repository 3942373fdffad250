// Plays words, and keeps track of which syllable is sounding, for the views to follow.
import ../rules/hum { Hum, gap_ms }
import ../rules/tones { Position }
import ./speaker { Speaker, lead_ms }

// This may be a word that hasn't been answered yet, so the views are only given its voice.
var playing: Hum? = none
pub live voice = @playing?.voice
pub var syllable: Position? = none
pub var has_failed = false

pub fn play(hum: Hum) { play_in_turn([hum]) }

pub action play_in_turn(hums: List<Hum>) {
  restart if running

  for hum in hums {
    if not await begin(hum) { return }
    await until @playing is none
  }
}

// Waits until the word has begun to play, and returns false if it couldn't.
pub fn begin(hum: Hum) -> Bool {
  claim if result {
    last Speaker.play(sound) returned :playing and identical(sound, hum.sound())
  }

  has_begun = await Speaker.play(hum.sound()) is :playing
  @has_failed = not has_begun
  if has_begun { follow(hum) }
  has_begun
}

action follow(hum: Hum) {
  restart if running

  (@playing, @syllable) = (hum, none)
  await sleep(Duration.from_ms(lead_ms))
  for position in hum.positions() {
    @syllable = position
    await sleep(Duration.from_ms(hum.syllable_ms()))
    @syllable = none
    await sleep(Duration.from_ms(gap_ms))
  }

  @playing = none
}

// How long a syllable lasts, if it's sounding now in any voice.
pub fn sounding_ms(shown: Hum, position: Position) -> Int? {
  hum = try @playing
  if hum.tones == shown.tones and @syllable == position { hum.syllable_ms() } else { none }
}

pub fn stop() {
  play_in_turn.stop()
  follow.stop()
  Speaker.hush()
  (@playing, @syllable) = (none, none)
}

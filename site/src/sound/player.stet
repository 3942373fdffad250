// Plays words, and keeps track of which syllable is sounding, for the views to follow.
import ../rules/hum { Hum, gap_ms }
import ../rules/tones { Position }
import ./speaker { Speaker, lead_ms }

// Where a word is played from. The main area is the drill, Compare voices or Your ear, whichever is
// open. The homework's panel is beside the drill, and neither may follow the other's word, or an
// open word's curves would give away a sealed one with its tones.
pub type Source = main_area | panel

// This may be a word that hasn't been answered yet, so the views are only given its voice.
var playing: Hum? = none
pub live voice = @playing?.voice
var source = Source.main_area
pub var syllable: Position? = none

// Whether the last sound that was tried has failed, and where it came from.
pub var has_failed = false
pub var last_tried = Source.main_area

// This goes up at every failure, and at the sound that ends them. It's only there to restart
// `make_room_for_notice` in sight.stet, which couldn't tell a second failure from `has_failed`.
pub var notice_changes: Size = 0

pub fn play(hum: Hum, from: Source = :main_area) { play_in_turn([hum], from: from) }

pub action play_in_turn(hums: List<Hum>, from: Source = :main_area) {
  restart if running

  for hum in hums {
    if not await begin(hum, from) { return }
    await until @playing is none
  }
}

// Waits until the word has begun to play, and returns false if it couldn't.
pub fn begin(hum: Hum, from: Source) -> Bool {
  claim if result {
    last Speaker.play(sound) returned :playing and identical(sound, hum.sound())
  }

  has_begun = await Speaker.play(hum.sound()) is :playing
  if @has_failed or not has_begun { @notice_changes += 1 }
  (@has_failed, @last_tried) = (not has_begun, from)
  if has_begun { follow(hum, from) }
  has_begun
}

action follow(hum: Hum, from: Source) {
  restart if running

  (@playing, @source, @syllable) = (hum, from, none)
  await sleep(Duration.from_ms(lead_ms))
  for position in hum.positions() {
    @syllable = position
    await sleep(Duration.from_ms(hum.syllable_ms()))
    @syllable = none
    await sleep(Duration.from_ms(gap_ms))
  }

  @playing = none
}

pub fn is_sounding(from: Source, position: Position) -> Bool {
  @source == from and @syllable == position
}

// How long a syllable lasts, if it's sounding now in the main area, in any voice.
pub fn sounding_ms(shown: Hum, position: Position) -> Int? {
  hum = try @playing
  if hum.tones == shown.tones and is_sounding(:main_area, position) {
    hum.syllable_ms()
  } else {
    none
  }
}

// The same for the panel's word. This looks at no tones, so it's safe beside a sealed word.
pub fn panel_sounding_ms(position: Position) -> Int? {
  claim if @source == :main_area { result is none }

  if is_sounding(:panel, position) { @playing?.syllable_ms() } else { none }
}

pub fn stop() {
  play_in_turn.stop()
  follow.stop()
  Speaker.hush()
  (@playing, @syllable) = (none, none)
}

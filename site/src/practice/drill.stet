// The drill's state: the word that's in front of the student, and the steps from one to the next.
import random
import ../rules/hum { Hum }
import ../rules/picks { Picks }
import ../rules/rounds
import ../rules/tones { Position, Tone }
import ../rules/turns { Answered, Turn }
import ../rules/voices { Voice }
import ../saved
import ../sight
import ../sound/player
import ./messages

pub type Stage = resting | asking(Turn) | marked(Answered) | round_over

pub var stage = Stage.resting

pub live voice: Voice? = match @stage {
  :asking(turn) => turn.voice()
  :marked(answered) => answered.question().voice
  else => none
}

pub fn ask() {
  var rng = random.new(Random.bytes(8).load_le64(0))
  @stage = :asking(Turn(saved.student, edit rng))
  messages.clear_news()
  sight.ready_to_replay()
  replay()
}

pub action replay() {
  restart if running

  // The panel's open word is traced only for the panel's own sound, so this one can't show there.
  claim before player.begin(_, from) { from == :main_area }

  hum = match @stage {
    :asking(turn) => turn.hum()
    :marked(answered) => answered.question().hum()
    else => return
  }

  if not await player.begin(hum, :main_area) { return }
  could_check = @can_check
  if edit @stage is :asking(turn) { turn.hear(hum) }

  // Both tones may have been picked before the word would play.
  if @can_check and not could_check { sight.ready_to_go_on() }
}

// Stops the sound, and any word that's still waiting for the loudspeaker.
pub fn hush() {
  replay.stop()
  player.stop()
}

pub fn pick(position: Position, tone: Tone) { change_picks(picks => picks.set(position, tone)) }

pub fn pick_next(tone: Tone) { change_picks(picks => picks.add(tone)) }

pub fn take_back() { change_picks(picks => picks.take_back()) }

fn change_picks(change: fn(edit Picks)) {
  if edit @stage is :asking(turn) { change(edit turn.picks) }
  if @can_check { sight.ready_to_go_on() }
}

pub live can_check = @stage is :asking(turn) and turn.can_check()

pub fn check() {
  :asking(turn) = copy @stage else return
  answered = turn.check() else return
  for item in saved.add_answer(answered) { messages.tell(item) }
  @stage = :marked(answered)
  sight.ready_to_go_on()
  replay()
}

pub live is_round_over = rounds.latest_round(saved.student).is_over()

pub fn go_on() {
  if not @is_round_over { return ask() }
  hush()
  @stage = :round_over
  messages.clear_news()
  sight.ready_to_go_on()
}

pub fn play_answer() {
  :marked(answered) = @stage else return
  asked = answered.question()
  player.play(Hum(answered.answer, asked.voice, asked.widths))
}

pub fn play_in_distant_voice() {
  :marked(answered) = @stage else return
  asked = answered.question()
  player.play(Hum(asked.word.written, asked.voice.distant(), asked.widths))
}

// Puts away any word, answered or not, and goes back to the first screen.
pub fn rest() {
  hush()
  @stage = :resting
  messages.clear_news()
}

// The drill's state: the student's saved record, and the word that's in front of them.
import random
import storage
import widgets/toasts
import ../rules/hum { Hum }
import ../rules/news { news }
import ../rules/picks { Picks }
import ../rules/questions { Question }
import ../rules/rounds
import ../rules/student { Student }
import ../rules/tones { Pair, Position, Tone }
import ../sound/player

pub type Stage = resting | asking(Question, Picks) | marked(Question, answer: Pair) | round_over

pub var stage = Stage.resting
var was_heard = false

pub live question: Question? = match @stage {
  :asking(asked, _) | :marked(asked, _) => asked
  else => none
}

// If another tab has moved on, this one's word was chosen for a student who's no longer there.
live saved = storage.slot("student", Student(), on.outside_change: rest())
pub live learner = @saved.value

pub fn ask() {
  var rng = random.new(Random.bytes(8).load_le64(0))
  @stage = :asking(questions.next_question(@learner, edit rng), Picks {})
  @was_heard = false
  Window.focus("replay")
  replay()
}

pub action replay() {
  restart if running

  asked = @question else return
  if await player.begin(asked.hum()) { @was_heard = true }
}

pub fn pick(position: Position, tone: Tone) { change_picks(picks => picks.set(position, tone)) }

pub fn pick_next(tone: Tone) { change_picks(picks => picks.add(tone)) }

pub fn take_back() { change_picks(picks => picks.take_back()) }

fn change_picks(change: fn(edit Picks)) {
  if edit @stage is :asking(_, picks) { change(edit picks) }
  if @can_check { Window.focus("go-on") }
}

// An answer to a word that couldn't be played would be a guess, and mislead the drill.
pub live can_check = @stage is :asking(_, picks) and picks.answer() is not none and @was_heard

pub fn check() {
  if not @can_check { return }
  :asking(asked, picks) = copy @stage else return
  answer = picks.answer() else return
  changes = @saved.change(it => {
    was = copy it
    it.record(asked.attempt(answer), asked.widths)
    news(was, it)
  })

  for change in changes { toasts.show(change) }
  @stage = :marked(asked, answer)
  Window.focus("go-on")
  replay()
}

pub live is_round_over = rounds.latest_round(@learner).is_over()

pub fn go_on() {
  if not @is_round_over { return ask() }
  player.stop()
  @stage = :round_over
  Window.focus("go-on")
}

pub fn play_answer() {
  if @stage is :marked(asked, answer) { player.play(Hum(answer, asked.voice, asked.widths)) }
}

pub fn play_in_distant_voice() {
  if @stage is :marked(asked, _) {
    player.play(Hum(asked.word.written, asked.voice.distant(), asked.widths))
  }
}

pub fn forget_everything() {
  @saved.set(Student())
  rest()
}

fn rest() {
  player.stop()
  @stage = :resting
}

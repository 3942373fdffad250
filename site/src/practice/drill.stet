// The drill's state: the student's saved record, and the word that's in front of them.
import random
import storage
import widgets/toasts
import ../parts/sight
import ../rules/assignments { Assignment }
import ../rules/hum { Hum }
import ../rules/news { news }
import ../rules/picks { Picks }
import ../rules/rounds
import ../rules/student { Student, homework_follows }
import ../rules/tones { Position, Tone }
import ../rules/turns { Answered, Turn }
import ../rules/voices { Voice }
import ../sound/player

pub type Stage = resting | asking(Turn) | marked(Answered) | round_over

pub var stage = Stage.resting

// The news since this word was dealt.
pub var told: List<Text> = []

pub live voice: Voice? = match @stage {
  :asking(turn) => turn.voice()
  :marked(answered) => answered.question().voice
  else => none
}

// If another tab has moved on, this one's word was chosen for a student who's no longer there.
live saved = storage.slot("student", Student(), shows_notice: false, on.outside_change: rest())
pub live is_unsaved = @saved.has_failed
pub live student = @saved.value
pub live assignment = @student.homework?.assignment

pub fn ask() {
  var rng = random.new(Random.bytes(8).load_le64(0))
  @stage = :asking(Turn(@student, edit rng))
  @told = []
  focus("replay")
  replay()
}

fn focus(button: Str) {
  sight.focus(button)
  bring_into_sight()
}

pub fn bring_into_sight() { sight.show(wanted_in_sight(@stage)) }

// What a student has to see, beginning with what matters most.
table wanted_in_sight(now: Stage) -> List<Text> {
  :resting    => [".messages"]
  :asking(_)  => [".picker", "#go-on", "#replay", ".messages", ".syllables"]
  :marked(_)  => [".stage .staff", ".mark", "#go-on", ".messages", "#remark", ".syllables"]
  :round_over => [".summary", "#go-on", ".messages"]
}

// The styles show the news in one place or the other, by the window's width.
pub fn tell(item: Str) {
  @told.push(item)
  toasts.show(item)
}

pub action replay() {
  restart if running

  // The panel's open word is traced only for the panel's own sound, so this one can't show there.
  claim before player.begin(_, from) { from == :stage }

  hum = match @stage {
    :asking(turn) => turn.hum()
    :marked(answered) => answered.question().hum()
    else => return
  }

  if not await player.begin(hum, :stage) { return }
  could_check = @can_check
  if edit @stage is :asking(turn) { turn.hear(hum) }

  // Both tones may have been picked before the word would play.
  if @can_check and not could_check { focus("go-on") }
}

// Stops the sound, and any word that's still waiting for the loudspeaker.
pub fn hush() {
  replay.stop()
  player.stop()
}

pub fn pick(position: Position, tone: Tone) { change_picks(picks => picks.set(position, tone)) }

pub fn pick_next(tone: Tone) { change_picks(picks => picks.add(tone)) }

pub fn take_back() { change_picks(picks => picks.take_back()) }

fn change_picks(change: fn(edit Picks)) {
  if edit @stage is :asking(turn) { change(edit turn.picks) }
  if @can_check { focus("go-on") }
}

pub live can_check = @stage is :asking(turn) and turn.can_check()

pub fn check() {
  :asking(turn) = copy @stage else return
  answered = turn.check() else return
  changes = @saved.change(it => learn(edit it, answered))
  for change in changes { tell(change) }
  @stage = :marked(answered)
  focus("go-on")
  replay()
}

// Returns the news of what the answer changed.
fn learn(edit student: Student, answered: Answered) -> List<Text> {
  // An answer joins the record once, and costs it no word but the oldest of 300.
  spec earlier = old student.history
  claim student.history == earlier[if earlier.size < 300 { 0 } else { 1 }..] + [answered.attempt()]
  claim student.words_answered == old student.words_answered + 1
  claim homework_follows(old student, student, answered.question().word, answered.attempt())

  was = copy student
  student.record(answered.attempt(), answered.question().widths)
  student.count_for_homework(answered.question().word, answered.attempt())
  news(was, student)
}

pub live is_round_over = rounds.latest_round(@student).is_over()

pub fn go_on() {
  if not @is_round_over { return ask() }
  hush()
  @stage = :round_over
  @told = []
  focus("go-on")
}

pub fn play_answer() {
  :marked(answered) = @stage else return
  asked = answered.question()
  player.play(Hum(answered.answer, asked.voice, asked.widths))
}

pub fn play_in_distant_voice() {
  :marked(answered) = @stage else return
  asked = answered.question()
  player.play(Hum(asked.word.written, asked.voice.distant(), asked.widths))
}

// Returns false if it would replace homework that this tab hadn't heard of, and so didn't warn of.
pub fn take_homework(offered: Assignment) -> Bool {
  shown = copy @assignment
  is_taken = @saved.change(it => {
    is_as_shown = it.homework?.assignment == shown
    if is_as_shown { it.take_homework(offered) }
    is_as_shown
  })

  if is_taken { rest() }
  is_taken
}

// Any other homework, which another tab has taken since the student was asked, stays.
pub fn drop_homework(agreed: Assignment) {
  @saved.change(it => if it.homework?.assignment == agreed { it.drop_homework() })
  rest()
}

pub fn forget_everything() {
  // A slot sets aside what it can't read, under keys such as "student.unread". The record goes too,
  // or the save below could set it aside, or fail and leave it.
  for key in Storage.keys(:local) {
    if key == "student" or key.starts_with("student.") { _ = Storage.set(:local, key, none) }
  }

  @saved.set(Student())
  rest()
}

// Taking or dropping homework may leave the page scrolled far from that message.
task show_that_it_is_unsaved {
  run while @is_unsaved and @stage is :resting

  bring_into_sight()
}

fn rest() {
  hush()
  @stage = :resting
  @told = []
}

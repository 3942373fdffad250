import ./helpers { pair }
import ./pitch { Widths }

fn dealt(seed: u32) -> Turn {
  var rng = random.new(seed)
  Turn(Student(), edit rng)
}

test "a turn is checked only once it's been heard and has both picks" (seed: u32, picks: Picks) {
  var turn = dealt(seed)
  turn.picks = picks
  expect turn.check() is none and not turn.can_check()
  turn.hear(turn.hum())
  expect turn.can_check() == (picks.answer() is not none)
  expect turn.check()?.answer == picks.answer()
}

test "hearing another word, voice or width doesn't unseal a turn" {
  var turn = dealt(1)
  turn.picks = Picks { first: :level, second: :level }
  Question { word, voice, widths } = copy turn.question
  turn.hear(Hum(pair(if word.written == pair(14) { 41 } else { 14 }), voice, widths))
  turn.hear(Hum(word.written, voice.distant(), widths))
  turn.hear(Hum(word.written, voice, Widths.same(:slight)))
  expect turn.check() is none
}

// The end of a round: its scores, and its ten words to hear again.
import icons { Icon }
import ../parts/curves { Glyph }
import ../parts/faces { Face }
import ../rules/attempts { Attempt }
import ../rules/confusions
import ../rules/hum { Hum }
import ../rules/rounds { Round }
import ../rules/scores { Score, score }
import ../rules/tones { Position }
import ../saved
import ../sight { Part }
import ../sound/player
import ./drill

pub view Summary(round: Round) {
  live syllables = attempts.syllables_of(round.attempts)
  live total = score(@syllables)

  <div class="summary" data-sight={Part.score.name}>
    <h2>{headline(@total)}</h2>
    <p class="total">"Round {round.number}: {@total.text()} syllables right"</p>
    <p class="by-position muted">
      for position in Position.all {
        <span>"{position.label}: {confusions.score_at(@syllables, position).text()}"</span>
      }
    </p>
  </div>
  <div class="words">
    for i, attempt in round.attempts key i { <WordTile number={i + 1} attempt={attempt}/> }
  </div>
  <p class="remark">"Choose any word to hear it again."</p>
  <div class="actions">
    <button class="primary" id={sight.go_on_id} on.click={drill.ask()}>
      "Start round {round.number + 1}"
    </button>
  </div>
}

fn headline(total: Score) -> Str {
  match total.percent() else 0 {
    100 => "Every tone right."
    80..=99 => "A sharp ear."
    50..=79 => "You’re getting there."
    else => "Tones take time."
  }
}

view WordTile(number: Int, attempt: Attempt) {
  live slips = attempt.syllables().count(syllable => not syllable.is_right)

  <button
    class="plain word-tile"
    aria-label="Hear word {number}, {attempt.written.spoken().numbers()}, with {@slips} missed"
    on.click={player.play(Hum(attempt.written, attempt.voice, saved.student.widths()))}
  >
    <Face class="portrait" voice={attempt.voice}/>
    for syllable in attempt.syllables() key syllable.position {
      <span class="half" class.missed={not syllable.is_right}>
        <Glyph tone={syllable.heard}/>
        <span>
          "{syllable.heard.number}"
          <Icon name={if syllable.is_right { icons.check } else { icons.x }}/>
        </span>
      </span>
    }
  </button>
}

// Says whether the student follows shape or height, and shows the evidence.
import icons { Icon }
import ../rules/explanation { explanation }
import ../rules/listening
import ../rules/scores { Score }
import ../rules/student { Student }

pub view VerdictCard(student: Student) {
  live evidence = listening.evidence(student.history)
  live verdict = @evidence.verdict()

  <section class="sheet verdict">
    <h2 class="eyebrow">"Shape or height?"</h2>
    <p class="finding">{@verdict.label}</p>
    <p class="muted">{explanation(student.history)}</p>
    if student.is_alternating {
      <p class="alternating">
        <Icon name={icons.arrow_up_down}/>"Low and high voices are taking turns"
      </p>
    }
    <ScoreBar label="Low voices" score={@evidence.low}/>
    <ScoreBar label="High voices" score={@evidence.high}/>
    if not student.history.is_empty() {
      <p class="leanings muted">
        "In your last {listening.words_judged(student.history).with_noun("word", "words")}, "
        "{@evidence.toward_voice.with_noun("slip", "slips")} leaned toward the voice’s height, "
        "and {@evidence.away_from_voice} away."
      </p>
    }
  </section>
}

view ScoreBar(label: Str, score: Score) {
  <div class="score-bar">
    <span>{label}</span>
    <span class="track"><span class="fill" style.width="{score.percent() else 0}%"></span></span>
    <span class="figure">
      if score.total == 0 { "None yet" } else { {score.text()} }
    </span>
  </div>
}

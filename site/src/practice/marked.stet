// A word that's been answered, with its curves and a mark for each syllable.
import icons { Icon }
import ../parts/curves { Curve, MistakenCurve, Staff }
import ../parts/word_line { WordLine }
import ../rules/attempts { Syllable }
import ../rules/pitch
import ../rules/questions { Question }
import ../rules/remarks { remarks }
import ../rules/tones { Pair, Position }
import ../rules/words { Word }
import ../saved
import ../sight { Part }
import ../sound/player
import ./drill

pub view Marked(question: Question, answer: Pair) {
  live attempt = question.attempt(answer)

  // One of the page's own words is homework too, if the tutor set it.
  live assigned = saved.assignment?.version_of(question.word)
  live word = @assigned else question.word

  <div class="syllables" data-sight={Part.syllables.name}>
    for position in Position.all {
      syllable = @attempt.syllable(position)
      <div class="syllable">
        <h3>{position.label}</h3>
        <Curves question={question} syllable={syllable}/>
        <Mark word={@word} syllable={syllable}/>
      </div>
    }
  </div>
  <div class="remark" id="remark" data-sight={Part.remark.name}>
    if @assigned is not none { <span class="badge primary homework-label">"Homework"</span> }
    <WordLine word={@word}/>
    for remark in remarks(@attempt) { <p>{remark}</p> }
  </div>
  <div class="actions">
    <button on.click={drill.replay()}>
      <Icon class="speaker" name={icons.volume_2}/>"Hear it again"
    </button>
    if @attempt.syllables().any(syllable => not syllable.is_right) {
      <button on.click={drill.play_answer()}>"Hear your answer"</button>
    }
    <button on.click={drill.play_in_distant_voice()}>
      "Hear {question.voice.distant().label} hum it"
    </button>
    // The focus comes here, so this is where a screen reader learns the marks.
    <button
      class="primary"
      id={sight.go_on_id}
      aria-describedby="mark-first mark-second remark"
      on.click={drill.go_on()}
    >
      if drill.is_round_over { "Finish the round" } else { "Next word" }
    </button>
  </div>
}

view Curves(question: Question, syllable: Syllable) {
  live hum = question.hum()

  <Staff label="The curve of a {syllable.heard.name} tone" data-sight={Part.curves.name}>
    if not syllable.is_right {
      <MistakenCurve
        tone={syllable.pick}
        contour={pitch.contour(syllable.pick, question.widths.of(syllable.pick))}
      />
    }
    <Curve
      tone={syllable.heard}
      contour={@hum.contour(syllable.position)}
      sounding_ms={player.sounding_ms(@hum, syllable.position)}
    />
  </Staff>
}

view Mark(word: Word, syllable: Syllable) {
  <div
    class="mark"
    id="mark-{syllable.position.name}"
    class.wrong={not syllable.is_right}
    data-sight={Part.marks.name}
  >
    <span class="pinyin tone-{word.written.at(syllable.position).name}" lang="zh-Latn-pinyin">
      {word.pinyin(syllable.position)}
    </span>
    <div class="result">
      <strong>
        <Icon name={if syllable.is_right { icons.check } else { icons.x }}/>
        if syllable.is_right { "Right" } else { "Missed" }
      </strong>
      <div>"Hummed as {syllable.heard.number}, {syllable.heard.name}"</div>
      if syllable.pick != syllable.heard {
        <div>"You picked {syllable.pick.number}, {syllable.pick.name}"</div>
      }
    </div>
  </div>
}

// The word that's being studied, which opens below its button in the homework's panel.
import ../parts/curves { Curve, Staff }
import ../parts/word_line { WordLine }
import ../rules/studying
import ../rules/words { Word }
import ../saved
import ../sight { Part }
import ../sound/player

pub view OpenWord(word: Word, on.close) {
  // A curve is the same in every voice.
  live hum = studying.hum_for(word, :fox, saved.student)

  <div class="open-word" role="group" aria-label={word.spelling()} data-sight={Part.open_word.name}>
    <p class="tones">{word.written.numbers_as_hummed()}</p>
    <button class="ghost small" on.click={on.close()}>"Close"</button>
    <div class="curves">
      for position in @hum.positions() {
        tone = @hum.tones[Int(position)]
        <Staff label="{position.label}: the curve of a {tone.name} tone">
          <Curve
            tone={tone}
            contour={@hum.contour(position)}
            sounding_ms={player.panel_sounding_ms(position)}
          />
        </Staff>
      }
    </div>
    <WordLine class="studied" word={word}/>
  </div>
}

// What a student sees before the first word: the four tones, to try by ear.
import icons { Icon }
import ../parts/curves { Curve, Staff }
import ../rules/hum { Hum }
import ../rules/rounds
import ../rules/tones { Tone }
import ../rules/voices
import ../saved
import ../sound/player
import ./drill

table example(tone: Tone) -> (Str, Str) {
  :level   => ("mā", "mother")
  :rising  => ("má", "hemp")
  :dipping => ("mǎ", "horse")
  :falling => ("mà", "to scold")
}

pub view Welcome() {
  var samples_played: Size = 0

  fn play_sample(tone: Tone) {
    player.play(Hum.single(tone, voices.sample_voice(@samples_played)))
    @samples_played += 1
  }

  <div class="intro">
    <h2>"Six voices. Four shapes."</h2>
    <p class="muted">
      "A bear’s highest tone is lower than a chick’s lowest, so height won’t tell you the word. "
      "The shape will. You’ll hear two hummed syllables, and pick the tone of each."
    </p>
  </div>
  <div class="samples">
    for tone in Tone.all { <Sample tone={tone} on.play={play_sample(tone)}/> }
  </div>
  <p class="remark">"Choose a tone to hear it. Choose it again for another voice."</p>
  <div class="actions">
    <button class="primary" on.click={drill.ask()}>
      <Icon name={icons.play}/>
      if saved.student.words_answered == 0 {
        "Start listening"
      } else {
        "Go on with round {rounds.coming_round(saved.student).number}"
      }
    </button>
  </div>
}

view Sample(tone: Tone, on.play) {
  live hum = Hum.single(tone, :fox)

  <button
    class="plain sample tone-{tone.name}"
    aria-label="Hear tone {tone.number}"
    on.click={on.play()}
  >
    <Staff label="The curve of a {tone.name} tone">
      <Curve
        tone={tone}
        contour={@hum.contour(:first)}
        sounding_ms={player.sounding_ms(@hum, :first)}
      />
    </Staff>
    <span><b>"{tone.number}"</b>" {tone.label}"</span>
    <span class="example"><i lang="zh-Latn-pinyin">{example(tone).0}</i>" {example(tone).1}"</span>
  </button>
}

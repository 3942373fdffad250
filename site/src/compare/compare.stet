// The screen on which any pair of tones can be heard and seen in all six voices.
import icons { Icon }
import ../parts/tone_picker { TonePicker }
import ../parts/word_line { WordLine }
import ../rules/everyday_words
import ../rules/hum { Hum }
import ../rules/pitch { Width, Widths }
import ../rules/tones { Pair, Position }
import ../rules/voices { Voice }
import ../sound/player
import ./voice_column { VoiceColumn }

var written = Pair { first: :rising, second: :falling }
var width = Width.natural
var chosen_voice = Voice.panda

fn hum_in(voice: Voice) -> Hum { Hum(@written, voice, Widths.same(@width)) }

fn play(voice: Voice) {
  @chosen_voice = voice
  player.play(hum_in(voice))
}

fn play_all() { player.play_in_turn(Voice.all.map(voice => hum_in(voice))) }

pub view Compare() {
  <div class="two-columns">
    <section class="sheet stage">
      <div>
        <h2>"One shape, six heights"</h2>
        <p class="muted">"Each shaded band is one voice’s range. Choose a voice to hear it."</p>
      </div>
      <div class="voices">
        for voice in Voice.all { <VoiceColumn hum={hum_in(voice)} on.play={play(voice)}/> }
      </div>
      <div class="actions">
        <p class="pair" role="status">"Tones {@written.numbers_as_hummed()}"</p>
        <button class="primary" on.click={play_all()}>
          <Icon name={icons.play}/>"Hear all six"
        </button>
      </div>
    </section>
    <Controls/>
  </div>
}

view Controls() {
  <section class="sheet controls" aria-label="What to hum">
    for position in Position.all {
      <h3 class="eyebrow">{position.label}</h3>
      <TonePicker
        position={position}
        chosen={@written.at(position)}
        on.pick={
          @written = @written.with_tone(position, value)
          play(@chosen_voice)
        }
      />
    }
    <h3 class="eyebrow">"Exaggeration"</h3>
    <div class="segmented" role="group" aria-label="Exaggeration">
      for choice in Width.all {
        <button
          aria-pressed={choice == @width}
          on.click={
            @width = choice
            play(@chosen_voice)
          }
        >
          {choice.label}
        </button>
      }
    </div>
    <h3 class="eyebrow">"Words with these tones"</h3>
    <div class="examples">
      for word in everyday_words.with_tones(@written) key word.characters {
        <WordLine word={word}/>
      }
    </div>
  </section>
}

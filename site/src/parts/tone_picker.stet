// Four buttons, for choosing the tone of one syllable.
import ../rules/tones { Position, Tone }
import ./curves { Glyph }

pub view TonePicker(position: Position, chosen: Tone?, on.pick: Tone, ...div) {
  <div class="picker" role="group" aria-label={position.label} ...>
    for tone in Tone.all {
      <button
        class="plain tone-{tone.name}"
        aria-label="{position.label}: {tone.number} {tone.label}"
        aria-pressed={chosen == tone}
        on.click={on.pick(tone)}
      >
        <Glyph tone={tone}/>
        <span><b>"{tone.number}"</b>" {tone.label}"</span>
      </button>
    }
  </div>
}

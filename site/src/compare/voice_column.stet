// One voice's word, on a scale of pitch that all six voices share.
import ../parts/curves { Curve }
import ../parts/faces { Face }
import ../rules/hum { Hum }
import ../rules/pitch
import ../sound/player

pub view VoiceColumn(hum: Hum, on.play) {
  live voice = hum.voice
  live is_playing = player.voice == @voice

  <button
    class="plain column"
    class.playing={@is_playing}
    aria-label="Hear {@voice.label}"
    on.click={on.play()}
  >
    <svg viewBox="0 -268 120 364" aria-hidden="true">
      <g transform="translate(0 {curves.y_of(F64(@voice.cents))})">
        <rect class="range" x="3" y="-58" width="114" height="116" rx="14"/>
        for position in hum.positions() {
          left = 13.0 + 53.0 * F64(Int(position))
          <Curve
            tone={hum.tones[Int(position)]}
            contour={hum.contour(position)}
            span={(left, left + 41.0)}
            sounding_ms={if @is_playing { player.sounding_ms(hum, position) } else { none }}
          />
        }
      </g>
    </svg>
    <Face class="portrait" voice={@voice} is_humming={@is_playing and player.syllable is not none}/>
    <b>{@voice.label}</b>
    <small>"{pitch.hertz(@voice, 0.0).to_fixed(0)} Hz"</small>
  </button>
}

// The six voices on a staircase, from the lowest to the highest.
import ../rules/voices { Voice }
import ../sound/player
import ./faces { Face }

// `lead` is the voice to bring forward while nothing is playing.
pub view Choir(lead: Voice?) {
  live featured = if player.voice is some(voice) { some(voice) } else { lead }
  live description = if @featured is some(voice) {
    "{voice.label}, a {voice.height.name} voice"
  } else {
    "Six voices, from low to high"
  }

  <div class="choir" role="img" aria-label={@description}>
    for voice in Voice.all {
      is_featured = @featured == voice
      is_humming = is_featured and player.syllable is not none
      <div
        class="singer"
        class.featured={is_featured}
        class.resting={@featured is not none and not is_featured}
        class.humming={is_humming}
      >
        <Face class="head" voice={voice} is_humming={is_humming}/>
        <span class="step" style.padding-bottom="{Int(voice) * 5}px">{voice.label}</span>
      </div>
    }
  </div>
}

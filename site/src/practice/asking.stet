// A word that's waiting for an answer. These views aren't given the word, so they can't show it.
import icons { Icon }
import ../parts/curves { Staff }
import ../parts/tone_picker { TonePicker }
import ../rules/picks { Picks }
import ../rules/tones { Position }
import ../sight { Part }
import ../sound/player
import ./drill
import ./keys { KeyHints }

pub view Asking(picks: Picks) {
  <div class="syllables" data-sight={Part.syllables.name}>
    for position in Position.all {
      <div class="syllable">
        <h3>{position.label}</h3>
        <Staff label="Hidden until you answer">
          <text
            class="hidden-tone"
            class.sounding={player.is_sounding(:main_area, position)}
            x="150"
            y="26"
          >
            "?"
          </text>
        </Staff>
        <TonePicker
          position={position}
          chosen={picks.at(position)}
          on.pick={drill.pick(position, value)}
          data-sight={Part.pickers.name}
        />
      </div>
    }
  </div>
  <div class="remark">
    <p>"Listen for how each syllable moves, and pick both tones."</p>
    <KeyHints/>
  </div>
  <div class="actions">
    <button id={sight.replay_id} on.click={drill.replay()}>
      <Icon name={icons.volume_2}/>"Hear it again"
    </button>
    <button
      class="primary"
      id={sight.go_on_id}
      disabled={not drill.can_check}
      on.click={drill.check()}
    >
      "Check"
    </button>
  </div>
}

// The slips that a student makes most, each with both versions to hear.
import icons { Icon }
import ../parts/curves { Glyph }
import ../rules/attempts { Syllable }
import ../rules/confusions
import ../rules/hum { Hum }
import ../rules/tones { Pair }
import ../saved
import ../sound/player

const cards_shown = 3

pub view MixUps(syllables: List<Syllable>) {
  live found = confusions.most_frequent(syllables, cards_shown)

  <div class="mix-ups">
    <h3 class="eyebrow">"Most frequent mix-ups"</h3>
    if @found.is_empty() { <p class="muted">"There are none so far."</p> }
    <ul>
      for i, mix_up in @found key i {
        picked = mix_up.context.pair_with(mix_up.pick)
        <li>
          <strong>{mix_up.label()}</strong>
          <span class="muted">"{mix_up.frequency()}, {mix_up.context.label()}"</span>
          <div class="versions">
            <Version name="Hummed" tones={mix_up.context.pair_with(mix_up.context.heard)}/>
            <Version name="Picked" tones={picked}/>
          </div>
          if picked.spoken() != picked {
            <span class="muted">
              "{picked.numbers()} is hummed as {picked.spoken().numbers()}."
            </span>
          }
        </li>
      }
    </ul>
  </div>
}

view Version(name: Str, tones: Pair) {
  live hum = Hum(tones, :fox, saved.student.widths())

  <button aria-label="{name} {tones.numbers()}" on.click={player.play(@hum)}>
    <Icon name={icons.volume_2}/>
    {name}
    <span class="glyphs">
      for i, tone in @hum.tones key i { <Glyph tone={tone}/> }
    </span>
  </button>
}

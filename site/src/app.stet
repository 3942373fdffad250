import ./parts/choir { Choir }
import ./rules/hum { Hum }
import ./rules/student { Widths }
import ./rules/tones
import ./sound/player
import ./sound/speaker { Speaker, WebSpeaker }

with Speaker = WebSpeaker {}

view Page() {
  <main class="flow">
    <h1>"Mandarin Tone Ear"</h1>
    <Choir lead={none}/>
    for i, pair in tones.all_pairs key i {
      <button on.click={player.play(Hum(pair, :fox, Widths.same(:natural)))}>
        {pair.numbers()}
      </button>
    }
  </main>
}

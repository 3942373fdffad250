// How far the round has got. Each word is a pill, with a half for each syllable's mark.
import ../rules/rounds { Round, round_size }

pub view RoundBar(round: Round, is_asking: Bool) {
  live word_number = round.attempts.size + if is_asking { 1 } else { 0 }

  <div class="round-bar">
    <h2 class="eyebrow">"Round {round.number} · Word {@word_number} of {round_size}"</h2>
    <div class="pills" aria-hidden="true">
      for i in 0..round_size {
        <span class="pill" class.current={i + 1 == @word_number}>
          if round.attempts.get(i) is some(attempt) {
            for syllable in attempt.syllables() key syllable.position {
              <i class={if syllable.is_right { "hit" } else { "miss" }}></i>
            }
          }
        </span>
      }
    </div>
  </div>
}

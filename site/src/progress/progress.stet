// The screen that shows a student, or their tutor, where the confusions are.
import ../parts/faces { Face }
import ../practice/drill
import ../rules/attempts
import ../rules/confusions
import ../rules/listening
import ../rules/tones { Position }
import ./tone_grid { NeighborGrid, PickGrid }

pub view Progress(on.practice) {
  if drill.learner.history.is_empty() {
    <section class="sheet nothing-yet">
      <Face class="portrait" voice={:panda}/>
      <h2>"Nothing to show yet"</h2>
      <p class="muted">
        "Answer a few words, and you’ll see here which tones you mix up, and where."
      </p>
      <button class="primary" on.click={on.practice()}>"Go to the drill"</button>
    </section>
  } else {
    <Findings/>
  }
}

view Findings() {
  live syllables = attempts.syllables_of(drill.learner.history)

  <div class="findings">
    <section class="sheet overview">
      <div>
        <h2>{drill.learner.verdict().label}</h2>
        <p class="muted covers">
          "{listening.score(@syllables).text()} syllables right, in your last {drill.learner.history.size.with_noun("word", "words")}."
        </p>
      </div>
    </section>
    for position in Position.all {
      score = confusions.score_at(@syllables, position)
      <section class="sheet position {position.name}">
        <header>
          <h2>{position.label}</h2>
          <p class="percent">"{score.percent() else 0}% right"</p>
        </header>
        <PickGrid syllables={@syllables} position={position}/>
        <NeighborGrid syllables={@syllables} position={position}/>
      </section>
    }
  </div>
}

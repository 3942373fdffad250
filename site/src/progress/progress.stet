// The screen that shows a student, or their tutor, where the confusions are.
import icons { Icon }
import widgets/dialog
import widgets/toasts
import ../parts/faces { Face }
import ../rules/attempts
import ../rules/confusions
import ../rules/listening
import ../rules/report { report }
import ../rules/scores { score }
import ../rules/tones { Position }
import ../saved
import ./mix_ups { MixUps }
import ./tone_grid { NeighborGrid, PickGrid }

action copy_report() {
  skip if running

  if await Clipboard.write(report(saved.student)) {
    toasts.show("Copied. Paste it into a message to your tutor.", kind: :success)
  } else {
    toasts.show("This browser wouldn’t copy the note.", kind: :error)
  }
}

action start_over() {
  skip if running

  var detail = "This erases your answers, and all that the drill has learned from them."
  if saved.assignment is not none { detail.add(" It erases your homework too.") }
  if await dialog.confirm("Start over?", detail: detail, accept: "Erase", is_destructive: true) {
    saved.forget_everything()
  }
}

pub view Progress(on.practice) {
  if saved.student.history.is_empty() {
    <section class="sheet nothing-yet">
      <Face class="portrait" voice={:panda}/>
      <h2>"Nothing to show yet"</h2>
      <p class="muted">
        "Answer a few words, and you’ll see here which tones you mix up, and where."
      </p>
      <button class="primary" on.click={on.practice()}>"Go to the drill"</button>
      if saved.assignment is not none {
        <div class="row">
          <button class="ghost" on.click={start_over()}>"Start over"</button>
          <button class="ghost" on.click={copy_report()}>"Copy a note for your tutor"</button>
        </div>
      }
    </section>
  } else {
    <Findings/>
  }
}

view Findings() {
  live syllables = attempts.syllables_of(saved.student.history)
  live judged = listening.words_judged(saved.student.history)

  <div class="findings">
    <section class="sheet overview">
      <div>
        <h2>{saved.student.verdict().label}</h2>
        <p class="judged">"This verdict is from your last {@judged.with_noun("word", "words")}."</p>
        <p class="muted covers">
          "{score(@syllables).text()} syllables right, "
          "in your last {saved.student.history.size.with_noun("word", "words")}."
        </p>
      </div>
      <div class="row">
        <button class="ghost" on.click={start_over()}>"Start over"</button>
        <button class="primary" on.click={copy_report()}>
          <Icon name={icons.clipboard_copy}/>
          "Copy a note for your tutor"
        </button>
      </div>
      <MixUps syllables={@syllables}/>
    </section>
    for position in Position.all {
      score = confusions.score_at(@syllables, position)
      <section class="sheet position {position.name}">
        <header>
          <h2>{position.label}</h2>
          <p class="percent">"{score.percent() else 0}% right"</p>
        </header>
        <PickGrid syllables={@syllables} position={position}/>
        <NeighborGrid syllables={@syllables} position={position}/>
      </section>
    }
  </div>
}

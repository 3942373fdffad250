// Shows how wide each contrast is, and what it still needs before it narrows.
import ../parts/curves { Glyph }
import ../parts/seats { Seats }
import ../rules/contrasts { Training }
import ../rules/pitch { Width }
import ../rules/student { Student }
import ../rules/tones { Tone }

pub view ContrastList(student: Student) {
  <section class="sheet contrasts">
    <h2 class="eyebrow">"Contrasts"</h2>
    <p class="muted">
      "Tones that get mixed up are exaggerated. "
      "Get each right in two kinds of voice (low, middle or high), and they narrow a step."
    </p>
    <ul>
      for training in student.trainings key training.contrast {
        <li class.exaggerated={training.width != :natural}>
          <span class="glyphs">
            <Glyph tone={training.contrast.one}/>
            <Glyph tone={training.contrast.other}/>
          </span>
          <span class="contrast">{training.contrast.label()}</span>
          <span class="width">{training.width.label}</span>
          if training.width != :natural {
            <Funnel width={training.width}/>
            <span class="credits">
              for tone in [training.contrast.one, training.contrast.other] {
                if student.widths().of(tone) == training.width {
                  <Credits training={training} tone={tone}/>
                } else {
                  <span class="seats waiting">"{tone.number} is still wider"</span>
                }
              }
            </span>
          }
        </li>
      }
    </ul>
  </section>
}

// The four widths as bars that shrink toward natural.
view Funnel(width: Width) {
  <span class="funnel" aria-hidden="true">
    for step in Width.all.reversed() {
      <i class.reached={step == width} style.height="{6 + 5 * Int(step)}px"></i>
    }
  </span>
}

view Credits(training: Training, tone: Tone) {
  live voices = training.voices_for(tone)

  <span
    class="seats tone-{tone.name}"
    role="img"
    aria-label="Tone {tone.number} right in: {seats.names(@voices)}"
  >
    <b>"{tone.number}"</b>
    <Seats voices={@voices}/>
  </span>
}

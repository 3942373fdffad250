// The screen on which a student practices.
import ../parts/choir { Choir }
import ./asking { Asking }
import ./drill
import ./marked { Marked }

pub view Practice() {
  <section class="sheet stage" aria-label="Drill">
    <Choir lead={drill.question?.voice}/>
    match drill.stage {
      :resting => <button class="primary" on.click={drill.ask()}>"Start listening"</button>
      :asking(_, picks) => <Asking picks={picks}/>
      :marked(question, answer) => <Marked question={question} answer={answer}/>
    }
  </section>
}

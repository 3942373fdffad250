// The screen on which a student practices.
import ../coach/contrast_list { ContrastList }
import ../coach/verdict { VerdictCard }
import ../homework/panel { HomeworkPanel }
import ../parts/choir { Choir }
import ../rules/rounds
import ../saved
import ./asking { Asking }
import ./drill
import ./marked { Marked }
import ./messages { Messages }
import ./round_bar { RoundBar }
import ./summary { Summary }
import ./welcome { Welcome }

pub view Practice() {
  <div class="two-columns">
    <Stage/>
    <aside aria-label="What the drill has learned">
      if saved.student.homework is some(homework) { <HomeworkPanel homework={homework}/> }
      <VerdictCard student={saved.student}/>
      <ContrastList student={saved.student}/>
    </aside>
  </div>
}

view Stage() {
  <section class="sheet stage" aria-label="Drill">
    match drill.stage {
      :asking(_) => <RoundBar round={rounds.coming_round(saved.student)} is_asking={true}/>
      :marked(_) => <RoundBar round={rounds.latest_round(saved.student)} is_asking={false}/>
      else => {}
    }
    <Choir lead={drill.voice}/>
    match drill.stage {
      :resting => <Welcome/>
      :asking(turn) => <Asking picks={turn.picks}/>
      :marked(answered) => <Marked question={answered.question()} answer={answered.answer}/>
      :round_over => <Summary round={rounds.latest_round(saved.student)}/>
    }
    <Messages is_at_top={drill.stage is :resting}/>
  </section>
}

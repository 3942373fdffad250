// The panel beside the drill. It's drawn from the saved record and from what's been pressed in it,
// so it can't give away the drill's word.
import icons { Icon }
import widgets/dialog
import ../parts/seats { Seats }
import ../rules/assignments { Assignment }
import ../rules/homework { Homework }
import ../rules/tallies { Standing }
import ../rules/voices { Voice }
import ../rules/words { Word }
import ../saved
import ./open_word { OpenWord }
import ./study

action ask_to_drop(assignment: Assignment) {
  skip if running

  question = "Drop “{assignment.title}”?"
  detail = "This erases the homework and your progress with it. Your answers are kept."
  if await dialog.confirm(question, detail: detail, accept: "Drop it", is_destructive: true) {
    saved.drop_homework(assignment)
  }
}

pub view HomeworkPanel(homework: Homework) {
  <section class="sheet homework" aria-label="Homework">
    <h2 class="eyebrow">"Homework"</h2>
    <p class="title">{homework.assignment.title}</p>
    <p class="score">{homework.score()}</p>
    <p class="muted advice">
      if homework.is_done() {
        "That’s all of them. Go to “Your ear” to copy a note for your tutor."
      } else {
        "Get both tones of a word right in two kinds of voice (low, middle or high), "
        "with no miss in between."
      }
    </p>
    <p class="muted">"Choose a word to hear and study it."</p>
    <ul>
      for i, word in homework.assignment.words key i {
        <Row place={i} word={word} standing={homework.tallies[i].standing}/>
      }
    </ul>
    <button class="ghost small" on.click={ask_to_drop(homework.assignment)}>"Drop homework"</button>
  </section>
}

view Row(place: Size, word: Word, standing: Standing) {
  live voices: List<Voice> = if standing is :seated(voice) { [voice] } else { [] }
  live is_open = study.place == place
  live id: HtmlName = "homework-word-{place}"

  fn close() {
    study.close()
    Window.focus(@id)
  }

  <li>
    <button class="plain entry" id={@id} aria-expanded={@is_open} on.click={study.press(word)}>
      <span class="assigned" lang="zh-Latn-pinyin">{word.spelling()}</span>
      if standing == :passed {
        <span class="standing passed" role="img" aria-label="Passed">
          <Icon name={icons.check}/>
        </span>
      } else {
        <span class="standing" role="img" aria-label="Right in: {seats.names(@voices)}">
          <Seats voices={@voices}/>
        </span>
      }
    </button>
    if @is_open { <OpenWord word={word} on.close={close()}/> }
  </li>
}

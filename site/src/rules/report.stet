// A note that a student can paste into a message to their tutor.
import ./attempts
import ./confusions
import ./homework { Homework }
import ./listening
import ./student { Student }
import ./tones { Position }

const mix_ups_listed = 6

pub fn report(student: Student) -> Text {
  syllables = attempts.syllables_of(student.history)
  judged = listening.words_judged(student.history).with_noun("word", "words")
  var lines: List<Text> = [
    "Mandarin Tone Ear: my last {student.history.size.with_noun("word", "words")}",
    "Shape or height, in my last {judged}: {student.verdict().label}",
  ]
  for position in Position.all {
    lines.push("{position.label}: {confusions.score_at(syllables, position).text()} right")
  }

  for mix_up in confusions.most_frequent(syllables, mix_ups_listed) {
    lines.push("{mix_up.label()}, {mix_up.context.label()}: {mix_up.frequency()}")
  }

  for training in student.trainings {
    if training.width == :natural { continue }
    lines.push("Still exaggerated: {training.contrast.label()} ({training.width.label})")
  }

  if student.homework is some(homework) { lines.append(homework_lines(homework)) }
  lines.join("\n")
}

fn homework_lines(homework: Homework) -> List<Text> {
  since = homework.words_since.with_noun("word", "words")
  var lines: List<Text> = [
    "Homework \"{homework.assignment.title}\": {homework.score()}, in {since} since I took it",
  ]
  for i, word in homework.assignment.words {
    tally = homework.tallies[i]
    standing = if tally.standing == :passed { "passed" } else { "not yet" }
    score = "right {tally.right} of {tally.answered}"
    lines.push("{word.spelling()} {word.written.numbers()}: {standing}, {score}")
  }

  lines
}

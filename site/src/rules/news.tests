import ./attempts { Attempt }
import ./helpers { answer_word, assigned, attempt, taking }
import ./voices { Voice }

fn news_of(history: [Attempt]) -> List<Text> {
  var student = Student(), items = List<Text>()
  for answered in history {
    was = copy student
    student.record(answered, student.widths())
    items.append(news(was, student))
  }

  items
}

test "each narrowing and widening is announced once, and so is the end of the alternating" {
  rights = List.filled_by(20, i => attempt(32, if i % 2 == 0 { :bear } else { :chick }, 32))
  slips =
    List.filled_by(6, i => if i % 2 == 0 { attempt(22, :ox, 33) } else { attempt(44, :rabbit, 11) })
  expect news_of(slips + rights) == [
    "Level and falling are getting mixed up, so they’ll be more exaggerated.",
    "You seem to be going by height, so low and high voices will take turns.",
    "Rising and dipping have narrowed a step.",
    "Rising and dipping have narrowed a step.",
    "Rising and dipping have narrowed all the way to natural.",
    "You’re following the shape now, so all six voices are back.",
  ]
}

test "finished homework is announced just once" {
  var student = taking(assigned("Lesson 5", "jiùshì"))
  for i, voice in [Voice.bear, :chick, :fox] {
    was = copy student
    answer_word(edit student, "jiùshì", voice, 44)
    expect news(was, student).count(it => it.contains("Lesson 5")) == Int(i == 1)
  }
}

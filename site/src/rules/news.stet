// Tells a student what the drill has changed because of their last answer.
import ./student { Student }

pub fn news(was: Student, now: Student) -> List<Text> {
  var items = List<Text>()
  if now.is_alternating and not was.is_alternating {
    items.push("You seem to be going by height, so low and high voices will take turns.")
  } else if was.is_alternating and not now.is_alternating {
    items.push("You’re following the shape now, so all six voices are back.")
  }

  for i, training in now.trainings {
    change = Int(training.width) - Int(was.trainings[i].width)
    label = training.contrast.label()
    if change > 0 {
      items.push("{label} are getting mixed up, so they’ll be more exaggerated.")
    } else if change < 0 and training.width == :natural {
      items.push("{label} have narrowed all the way to natural.")
    } else if change < 0 {
      items.push("{label} have narrowed a step.")
    }
  }

  if now.homework is some(homework) and homework.is_done() and was.homework?.is_done() == false {
    items.push("You’ve passed the last word of “{homework.assignment.title}”.")
  }

  items
}

// Which of the homework's words is open in its panel. None of this is saved.
import ../practice/drill
import ../rules/assignments { Assignment }
import ../rules/studying
import ../rules/voices
import ../rules/words { Word }
import ../saved
import ../sight
import ../sound/player

data Opened { assignment: Assignment, word: Word }

// These outlast a look at another screen.
var opened: Opened? = none
var presses: Size = 0

// The open word's place in the list, which another version of the same homework may change.
pub live place: Size? = match (@opened, saved.assignment) {
  (some(was), some(now)) if now.is_same(was.assignment) => now.place_of(was.word)
  else => none
}

// Otherwise the word would open again by itself, if its homework came back.
task close_with_its_homework {
  run while @opened is not none and @place is none

  close()
}

pub fn press(word: Word) {
  // Studying never changes the student's record, which holds their homework's progress too.
  claim never uses Storage.set

  @opened = Opened { assignment: saved.assignment else return, word }
  drill.hush()
  player.play(studying.hum_for(word, voices.sample_voice(@presses), saved.student), from: :panel)
  @presses += 1
  sight.show_open_word()
}

pub fn close() {
  claim never uses Storage.set

  @opened = none
}

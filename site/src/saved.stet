// The student's record, which is saved in their browser, and everything that changes it.
//
// The drill's word was chosen for the record as it was. So the drill is put to rest whenever the
// record changes by anything but this tab's own answer.
import storage
import ./practice/drill
import ./rules/assignments { Assignment }
import ./rules/news { news }
import ./rules/student { Student, homework_follows }
import ./rules/turns { Answered }

live slot = storage.slot("student", Student(), shows_notice: false, on.outside_change: drill.rest())
pub live student = @slot.value
pub live assignment = @student.homework?.assignment

// This is true from a save that fails until one that works.
pub live has_failed = @slot.has_failed

// Returns the news of what the answer changed.
pub fn add_answer(answered: Answered) -> List<Text> { @slot.change(it => learn(edit it, answered)) }

fn learn(edit student: Student, answered: Answered) -> List<Text> {
  // An answer joins the record once, and costs it no word but the oldest of 300.
  spec earlier = old student.history
  claim student.history == earlier[if earlier.size < 300 { 0 } else { 1 }..] + [answered.attempt()]
  claim student.words_answered == old student.words_answered + 1
  claim homework_follows(old student, student, answered.question().word, answered.attempt())

  was = copy student
  student.record(answered.attempt(), answered.question().widths)
  student.count_for_homework(answered.question().word, answered.attempt())
  news(was, student)
}

// Returns false if it would replace homework that this tab hadn't heard of, and so didn't warn of.
pub fn take_homework(offered: Assignment) -> Bool {
  shown = copy @assignment
  is_taken = @slot.change(it => {
    is_as_shown = it.homework?.assignment == shown
    if is_as_shown { it.take_homework(offered) }
    is_as_shown
  })

  if is_taken { drill.rest() }
  is_taken
}

// Any other homework, which another tab has taken since the student was asked, stays.
pub fn drop_homework(agreed: Assignment) {
  @slot.change(it => if it.homework?.assignment == agreed { it.drop_homework() })
  drill.rest()
}

pub fn forget_everything() {
  // A slot sets aside what it can't read, under keys such as "student.unread". The record goes too,
  // or the save below could set it aside, or fail and leave it.
  for key in Storage.keys(:local) {
    if key == "student" or key.starts_with("student.") { _ = Storage.set(:local, key, none) }
  }

  @slot.set(Student())
  drill.rest()
}

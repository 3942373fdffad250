import random
import ./attempts { Attempt }
import ./helpers { lesson_4, taking }

test "a studied word sounds as it does when it's dealt" (answers: List<Attempt>, seed: u32) {
  var student = taking(lesson_4()), rng = random.new(seed)
  for answer in answers { student.record(answer, student.widths()) }
  dealt = questions.next_question(student, edit rng)
  expect hum_for(dealt.word, dealt.voice, student).sound() == dealt.hum().sound()
}

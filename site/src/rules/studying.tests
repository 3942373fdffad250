import random
import ./attempts { Attempt }
import ./helpers { lesson_4, taking }

test "a studied word sounds as it does when it's dealt" (answers: List<Attempt>, seed: u32) {
  var learner = taking(lesson_4()), rng = random.new(seed)
  for answer in answers { learner.record(answer, learner.widths()) }
  dealt = questions.next_question(learner, edit rng)
  expect hum_for(dealt.word, dealt.voice, learner).sound() == dealt.hum().sound()
}

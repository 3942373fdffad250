// A homework word that a student has asked to hear, outside the drill.
import ./hum { Hum }
import ./questions { Question }
import ./student { Student }
import ./voices { Voice }
import ./words { Word }

pub fn hum_for(word: Word, voice: Voice, student: Student) -> Hum {
  claim result.tones == [word.written.spoken().first, word.written.spoken().second]
  claim result.voice == voice and result.widths == student.widths()

  Hum(word.written, voice, student.widths())
}

// Studying never teaches a student a sound that the drill wouldn't give them for that word.
pub proof fn sounds_as_dealt(dealt: Question, student: Student) {
  require questions.suits(dealt, student)
  claim identical(hum_for(dealt.word, dealt.voice, student).sound(), dealt.hum().sound())
}

// What the drill says about an answer.
import ./attempts { Attempt, Syllable }
import ./listening
import ./marking
import ./tones { Tone }

pub fn remarks(attempt: Attempt) -> List<Text> {
  var said = List<Text>()
  if about_two_thirds(attempt) is some(remark) { said.push(remark) }
  if attempt.syllables().first_where(it => not it.is_right) is some(slip) {
    said.push(advice(slip))
  }

  said
}

fn about_two_thirds(attempt: Attempt) -> Text? {
  if attempt.written.spoken() != attempt.written {
    "Two third tones in a row are said as a second and a third, so 3–3 and 2–3 both count."
  } else if marking.has_two_readings(attempt.written) {
    "This word is 2–3. A 3–3 word would sound just the same, so both count."
  } else if attempt.answer.spoken() != attempt.answer {
    "Your answer, 3–3, would be hummed as 2–3."
  } else {
    none
  }
}

fn advice(slip: Syllable) -> Text {
  if listening.lean(slip) != :toward_voice { return cue(slip.heard) }
  "{slip.voice.label} hums everything {slip.voice.height.name}, so go by the shape. {cue(slip.heard)}"
}

table cue(tone: Tone) -> Str {
  :level   => "Tone 1 holds one note, and goes nowhere."
  :rising  => "Tone 2 starts to climb early, and keeps going."
  :dipping => "Tone 3 sinks first, and only turns up late."
  :falling => "Tone 4 starts at the top, and drops all the way."
}

// Two seats, which are filled by the voices in which something has been got right.
import ../rules/voices { Voice }
import ./faces { Face }

pub view Seats(voices: List<Voice>) {
  for seat in 0..2 {
    if voices.get(seat) is some(voice) {
      <Face class="seated" voice={voice}/>
    } else {
      <span class="seat"></span>
    }
  }
}

// What a screen reader hears in their place.
pub fn names(voices: [Voice]) -> Text {
  if voices.is_empty() { "no voice yet" } else { voices.map(it => it.label).join(", ") }
}

import ./helpers { attempt, times }
import ./voices { Voice }

// Enough right answers at both ends for a few slips to leave the verdict alone.
fn following_the_shape() -> List<Attempt> {
  times(8, [attempt(11, :bear, 11), attempt(11, :chick, 11)])
}

test "a contrast is named from its third mix-up, in any voice" {
  (one, other, name) = each(
    (1, 2, "level and rising"),
    (1, 3, "level and dipping"),
    (1, 4, "level and falling"),
    (2, 3, "rising and dipping"),
    (2, 4, "rising and falling"),
    (3, 4, "dipping and falling"),
  )
  voice = Voice.all[each(0..6)]
  two = following_the_shape() + [attempt(other * 10 + one, voice, one * 10 + other)]
  expect explanation(two) == "You know the tones whether the voice is low or high."
  expect explanation(two + [attempt(one * 10 + 1, voice, other * 10 + 1)])
    == "You get most tones in low and high voices, but {name} still get mixed up."
}

test "the other reading of a word isn't a mix-up, and different contrasts don't add up" {
  words = each(
    [attempt(23, :fox, 33), attempt(33, :panda, 33), attempt(23, :fox, 33)],
    [attempt(11, :fox, 22), attempt(11, :panda, 44), attempt(22, :fox, 44)],
  )
  expect explanation(following_the_shape() + words).starts_with("You know the tones")
}

test "the other verdicts keep their sentences, however often a contrast is mixed up" {
  expect explanation(times(3, [attempt(21, :fox, 31)]))
    == "It takes a few words in low voices and a few in high ones to tell."
  expect explanation(times(3, [attempt(24, :bear, 33), attempt(24, :chick, 11)]))
    == "You tend to take high voices for high tones, or low voices for low ones."
  expect explanation(times(3, [attempt(24, :bear, 42), attempt(24, :chick, 42)]))
    == "Some tones get past you, but the voice’s height isn’t clearly why."
}

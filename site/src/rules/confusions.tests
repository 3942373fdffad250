import ./attempts { Attempt, syllables_of }
import ./helpers { attempt }

fn sample() -> List<Syllable> {
  syllables_of([
    attempt(42, :panda, 43),
    attempt(21, :bear, 31),
    attempt(21, :fox, 31),
    attempt(21, :ox, 21),
    attempt(24, :chick, 24),
    attempt(33, :ox, 33),
  ])
}

test "confusions are counted for each position" {
  expect times_taken_for(sample(), :first, :rising) == [0, 3, 2, 0]
  expect times_taken_for(sample(), :second, :rising) == [0, 0, 1, 0]
  expect times_taken_for(sample(), :first, :dipping) == [0, 0, 0, 0]
}

test "a tone is scored beside each neighbor" {
  scores = Tone.all.map(neighbor => {
    score_in(sample(), Context { position: :first, heard: :rising, neighbor })
  })

  expect scores.map(it => (it.right, it.total)) == [(1, 3), (0, 0), (1, 1), (1, 1)]
}

test "the most frequent mix-up comes first" {
  found = mix_ups(sample()).map(it => {
    "{it.context.heard.number} as {it.pick.number} {it.context.label()}, {it.times} of {it.chances}"
  })

  expect found == ["2 as 3 before tone 1, 2 of 3", "2 as 3 after tone 4, 1 of 1"]
}

test "each slip is in just one mix-up" (history: List<Attempt>) {
  syllables = syllables_of(history)
  expect mix_ups(syllables).sum(it => it.times) == syllables.count(it => not it.is_right)
}

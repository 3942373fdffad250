fn take_turns(words: Int, is_alternating: Bool, seed: u32) -> List<Voice> {
  var rng = random.new(seed), voices = List<Voice>()
  for _ in 0..words { voices.push(next_voice(voices, is_alternating, edit rng)) }
  voices
}

test "every voice gets a fair share of the words" (seed: u32) {
  voices = take_turns(300, false, seed)
  for voice in Voice.all { expect 35 <= voices.count(it => it == voice) <= 65 }
}

test "alternating goes low, high, low, and uses both voices at each end" (seed: u32) {
  voices = take_turns(4, true, seed)
  expect voices.map(voice => voice.height) == [:low, :high, :low, :high]
  expect Set.of(voices).size == 4
}

test "a voice is found whatever came before" (earlier: List<Voice>, is_alternating: Bool) {
  var rng = random.new(1)
  expect some(next_voice(earlier, is_alternating, edit rng)) != earlier.last()
}

test "samples take the six voices in turn, from Fox" {
  expect List.filled_by(8, sample_voice) == [:fox, :bear, :rabbit, :ox, :chick, :panda, :fox, :bear]
}

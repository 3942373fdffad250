import ./helpers { assigned, made_up_lines }
import ./words

fn awkward() -> Assignment {
  assigned("A&B #2: 100% <b>好</b>", `老师 lǎoshī = to be = 是, "is"` + "\nXī’ān\nlv4cha2")
}

test "a link gives back the homework as it was typed, and needs no escapes" {
  assignment = each(awkward(), assigned("好".repeat(60), made_up_lines(30, "好".repeat(60))))
  fragment = fragment_for(assignment)
  expect read(fragment) == :offers(assignment)
  expect fragment.percent_encode() == fragment.replace("=", "%3D")
}

test "a link that's cut short anywhere is damaged, unless none of the homework is left" {
  fragment = fragment_for(awkward())
  for size in 0..fragment.size {
    expect read(fragment[..size]) == if size < "homework=".size { Link.absent } else { :damaged }
  }
}

test "a link with any one character changed, lost or added is damaged" {
  fragment = fragment_for(awkward())
  for at in 0..fragment.size {
    (head, tail) = (fragment[..at], fragment[at + 1..])
    expect read(head + tail) == :damaged
    for other in ["A", "b", "0", "-", ".", "好"] {
      expect read(head + other + fragment[at..]) == :damaged
      if head + other + tail != fragment { expect read(head + other + tail) == :damaged }
    }
  }
}

expect read("") == :absent and read("top") == :absent

// It's written as an Assignment is, but has none of its limits.
data Unchecked is bytes.Bytes { title: Text, words: List<words.Word> }

test "a link that was made by hand has to keep to the tutor's limits" {
  word = awkward().words[0]
  (title, listed, is_valid) = each(
    ("Lesson 4", List.filled(1, word), true),
    ("", List.filled(1, word), false),
    ("Lesson 4", List.filled(0, word), false),
    ("Lesson 4", List.filled(2, word), false),
  )
  body = codec.base64_url(bytes.encode(Unchecked { title, words: listed }))
  expect (read("homework={body}.{checksum(body)}") == :damaged) == not is_valid
}

// Links outlive the page that made them, in students' messages.
test "a link that the first version made is still read" {
  sent =
    "homework=gmwtPfZITGVzc29uIDSjBf8JjBDoRSV_wJCCJX_AkMBEfMAdzEbogIHluIhHdGVhY2hlckRzaMSrRGzHj"
      + "m-CJX_AkMAdzMAdzEBFaGVsbG9EaMeOb0Nux5CCJX_AkMBoTsDKP0BARGNow6FDbMec.abc1b1a5"
  expect read(sent)
    == :offers(assigned("Lesson 4", "老师 lǎoshī = teacher\nni3 hao3 = hello\nlv4cha2"))
}

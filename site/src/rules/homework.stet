// The homework that a student has taken, and how far they've got with it.
import json { Json }
import ./assignments { Assignment }
import ./attempts { Attempt }
import ./tallies { Tally, counts }
import ./words { Word }

pub type Homework {
  pub readonly assignment: Assignment,
  // There's one for each of the assignment's words, in the same order.
  pub readonly tallies: List<Tally>,
  // Every word that's been answered since it was taken, whether it was homework or not.
  pub readonly words_since: Size = 0,
}
  claim @tallies.size == @assignment.words.size

pub Homework is Json

pub fn Homework.new(assignment: Assignment) -> Homework {
  claim result.assignment == assignment and result.is_untouched()

  Homework { assignment, tallies: List.filled(assignment.words.size, Tally {}) }
}

pub spec fn Homework.is_untouched(self) -> Bool {
  @words_since == 0 and every tally in @tallies { tally == Tally {} }
}

// The same homework as its tutor has since corrected it.
pub fn Homework.corrected(self, assignment: Assignment) -> Homework {
  require assignment.is_same(@assignment)
  claim result.assignment == assignment and result.keeps_progress_of(self)

  kept = assignment.words.map(word => {
    @tallies[@assignment.place_of(word) else panic("the two have the same words")]
  })

  Homework { assignment, tallies: kept, words_since: @words_since }
}

pub spec fn Homework.keeps_progress_of(self, was: Homework) -> Bool {
  @words_since == was.words_since and every i, word in @assignment.words {
    any j, other in was.assignment.words { other.is_same(word) and @tallies[i] == was.tallies[j] }
  }
}

// Counts an answer to `word`, wherever that was dealt from.
pub fn Homework.record(edit self, word: Word, attempt: Attempt) {
  claim @follows(old self, word, attempt)

  @words_since += 1
  for i, listed in @assignment.words {
    if listed.is_same(word) { @tallies[i].record(attempt) }
  }
}

// An answer counts for the same word, and for no other.
pub spec fn Homework.follows(self, was: Homework, word: Word, attempt: Attempt) -> Bool {
  @assignment == was.assignment
    and @words_since == was.words_since + 1
    and every i, listed in @assignment.words {
      if listed.is_same(word) {
        counts(was.tallies[i], @tallies[i], attempt)
      } else {
        @tallies[i] == was.tallies[i]
      }
    }
}

// The words that aren't passed yet, in the tutor's order.
pub fn Homework.words_left(self) -> List<Word> {
  claim every word in result { @is_left(word) }
  claim every i, word in @assignment.words { @tallies[i].standing == :passed or result.has(word) }
  claim result.size == @tallies.size - @passed()

  var left = List<Word>()
  for i, word in @assignment.words {
    if @tallies[i].standing != :passed { left.push(word) }
  }

  left
}

pub spec fn Homework.is_left(self, word: Word) -> Bool {
  any i, listed in @assignment.words { listed == word and @tallies[i].standing != :passed }
}

pub fn Homework.passed(self) -> Int { @tallies.count(tally => tally.standing == :passed) }

pub fn Homework.is_done(self) -> Bool { @passed() == @tallies.size }

pub fn Homework.score(self) -> Text { "{@passed()} of {@tallies.size} passed" }

// A tutor's words, each with the syllables and tones that it was read as.
import ../parts/word_line { WordLine }
import ../rules/words { Word }

pub view WordList(listed: List<Word>, note: view(Word) = view(_word) {}) {
  <ul class="word-list">
    for i, word in listed key i {
      <li>
        <WordLine class="listed" word={word}/>
        <span class="reading">
          <span lang="zh-Latn-pinyin">
            <span class="tone-{word.written.first.name}">{word.first}</span>
            " "
            <span class="tone-{word.written.second.name}">{word.second}</span>
          </span>
          " "
          <b>{word.written.numbers()}</b>
        </span>
        note(word)
      </li>
    }
  </ul>
}

// The screen on which a tutor types the lesson's words, and gets a link to send.
import browser
import icons { Icon }
import widgets/toasts
import ../rules/assignments { max_words }
import ../rules/drafts { Draft }
import ../rules/hints
import ../rules/links
import ./word_list { WordList }

// These outlast a look at another screen, but they're never saved.
var title = ""
var lines = ""

var page_address = window.origin + Window.address().cut_in(ascii_set("?#")).0

live draft = Draft(@title, @lines)
live link = @draft.assignment.map(it => "{@page_address}#{links.fragment_for(it)}")

action copy_link() {
  skip if running

  if await Clipboard.write(@link else return) {
    toasts.show("Copied. Paste it into a message to your student.", kind: :success)
  } else {
    toasts.show("This browser wouldn’t copy the link. Copy it from the box.", kind: :error)
  }
}

pub view SetHomework() {
  <div class="setting">
    <section class="sheet">
      <h2>"Set homework"</h2>
      <p class="muted">
        "Type the lesson’s words, and send your student the link. "
        "They’ll meet the words in their rounds, and their note will tell you how each one went."
      </p>
      <label>"Title" <input value={edit @title} placeholder="Lesson 4" autocomplete="off"/></label>
      <label>
        "Words, one to a line"
        <textarea
          value={edit @lines}
          placeholder="老师 lǎoshī = teacher\nni3 hao3 = hello\nlv4cha2"
          aria-describedby="how-to-type problems"
          autocapitalize="off"
          autocorrect="off"
          spellcheck="false"
        ></textarea>
      </label>
      <small id="how-to-type" class="muted">
        "Up to {max_words} words of two syllables, with tone marks or the numbers 1 to 4. "
        "Type v for ü. The characters and the meaning are optional."
      </small>
      <Problems/>
      <div class="actions">
        <button class="primary" disabled={@link is none} on.click={copy_link()}>
          <Icon name={icons.link}/>"Copy the link"
        </button>
      </div>
      if @link is some(link) { <label>"The link" <input readonly value={link}/></label> }
    </section>
    <section class="sheet preview" aria-label="Preview">
      <h2 class="eyebrow">"Preview · {@draft.words.size.with_noun("word", "words")}"</h2>
      if @draft.words.is_empty() {
        <p class="muted">"Each word will show here, with its tones."</p>
      } else {
        <WordList listed={@draft.words}>
          view note(word) {
            if hints.hint(word) is some(hint) { <p class="hint">{hint}</p> }
          }
        </WordList>
      }
    </section>
  </div>
}

view Problems() {
  <ul id="problems" class="problems">
    for i, problem in @draft.problems key i {
      // What's only still to be typed isn't a mistake yet.
      <li class={if problem is :no_title | :no_words { "muted" } else { "mistake" }}>
        {problem.text()}
      </li>
    }
  </ul>
}

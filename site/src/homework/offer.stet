// What a student sees on opening a tutor's link.
import router
import widgets/dialog
import ../practice/messages
import ../rules/assignments { Assignment }
import ../rules/links
import ../saved
import ../sight
import ./word_list { WordList }

live link = links.read(router.fragment())
live is_current = @link is :offers(offered) and saved.assignment == offered

// A link that stayed in the address would be offered again by a reload.
fn put_away() {
  router.replace(Href.on_this_site(router.url.cut('#').0) else "/")
}

// Returns whether the homework was taken.
pub fn accept(offered: Assignment) -> Bool {
  if not saved.take_homework(offered) { return false }
  put_away()
  true
}

pub view Offer(on.practice) {
  task go_on {
    run while @is_current

    messages.tell("You already have this homework, so go on from where you were.")
    on.practice()
    put_away()
    sight.show_drill()
  }

  match @link {
    :offers(offered) if not @is_current => <OfferDialog offered={offered} on.taken={on.practice()}/>
    :damaged => <div class="alert warning damaged" role="alert">
      <p>
        "This homework link is damaged, so nothing has changed. Ask your tutor to send it again."
      </p>
      <button on.click={put_away()}>"Dismiss"</button>
    </div>
    else => {}
  }
}

pub view OfferDialog(offered: Assignment, on.taken) {
  <dialog.AlertDialog class="offer" aria-labelledby="offer-question" on.close={put_away()}>
    <div class="heading">
      <p class="eyebrow" id="offer-question">"Take this homework?"</p>
      <h2>{offered.title}</h2>
      <p class="muted">
        "{offered.words.size.with_noun("word", "words")} will be mixed into your rounds."
      </p>
      if saved.assignment is some(current) {
        if offered.is_same(current) {
          <p class="alert effect">
            "This is another version of your homework. Your progress is kept."
          </p>
        } else {
          <p class="alert warning effect">
            "This replaces “{current.title}”, and your progress with it. Your answers are kept."
          </p>
        }
      }
    </div>
    // The focus starts here, so that the keys scroll a long list and Enter agrees to nothing.
    <div class="listing" role="group" aria-label="Its words" tabindex="0" autofocus>
      <WordList listed={offered.words}/>
    </div>
    <div class="actions">
      <button on.click={put_away()}>"Not now"</button>
      <button class="primary" on.click={if accept(offered) { on.taken() }}>
        "Take it"
      </button>
    </div>
  </dialog.AlertDialog>
}

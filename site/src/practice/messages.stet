// The drill's messages, which take room of their own, since they mustn't cover it.
import widgets/toasts
import ../saved
import ../sight { Part }

// The news since this word was dealt.
var news: List<Text> = []

// This both writes it and shows a toast. style.css hides one of them, by the window's width.
pub fn tell(item: Str) {
  @news.push(item)
  toasts.show(item)
}

pub fn clear_news() { @news = [] }

pub view Messages(is_at_top: Bool) {
  <div class="messages" class.at-top={is_at_top} data-sight={Part.messages.name}>
    if saved.has_failed {
      <p class="alert danger" role="alert">"Your changes couldn't be saved on this device."</p>
    }
    <div class="news" aria-live="polite">
      for i, item in @news key i { <p>{item}</p> }
    </div>
  </div>
}

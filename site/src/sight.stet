// Decides what each press scrolls to, and which of the drill's buttons it gives the focus to.
// site/sight.css has the margins that are left, and the room for the notice about sound.
import browser
import ./practice/drill { Stage }
import ./saved
import ./screens
import ./sound/player

// What can be brought into sight. A view marks one as in `data-sight={Part.curves.name}`, except
// for the buttons, which `selector` finds.
pub type Part =
  | syllables
  | pickers
  | curves
  | marks
  | remark
  | score
  | messages
  | open_word
  | replay_button
  | go_on_button
  | pressed_button

pub const replay_id: Literal = "replay"

// The button that goes on is Check, "Next word", "Finish the round" or "Start round 2".
pub const go_on_id: Literal = "go-on"

fn Part.selector(self) -> Text {
  match self {
    :replay_button => "#{replay_id}"
    :go_on_button => "#{go_on_id}"
    :pressed_button => "button:focus"
    else => "[data-sight={@name}]"
  }
}

// What a student has to see of the drill, beginning with what matters most.
table drill_parts(stage: Stage) -> List<Part> {
  :resting    => [:messages]
  :asking(_)  => [:pickers, :go_on_button, :replay_button, :messages, :syllables]
  :marked(_)  => [:curves, :marks, :go_on_button, :messages, :remark, :syllables]
  :round_over => [:score, :go_on_button, :messages]
}

pub fn show_drill() { show(drill_parts(drill.stage)) }

pub fn show_open_word() { show([:open_word]) }

// These two show the drill, with the focus on the button that Enter should press next.
pub fn ready_to_replay() {
  focus(replay_id)
  show_drill()
}

pub fn ready_to_go_on() {
  focus(go_on_id)
  show_drill()
}

// Taking or dropping homework may leave the page scrolled far from that message.
task show_that_it_is_unsaved {
  run while saved.has_failed and drill.stage is :resting

  show_drill()
}

// The notice about sound stays at the window's top, so what a press showed has to move below it.
// The page also shifts when the notice goes.
task make_room_for_notice {
  restart on player.notice_changes

  // A sound may take seconds to fail, and the student may have gone back to the drill meanwhile.
  is_in_drill = Window.find(".stage button", "").any(((_, has_focus)) => has_focus)
  if player.last_tried == :panel and not is_in_drill {
    show_open_word()
  } else if screens.current == :practice and drill.stage is :asking(_) | :marked(_) {
    show_drill()
  } else {
    show([:pressed_button])
  }
}

// If there's no room for them all, the earlier parts win.
action show(parts: List<Part>) {
  restart if running

  await next_draw()

  // Each scroll goes no further than it must, so it keeps in sight all that it can of the others.
  for part in reverse parts {
    for element in document.query_selector_all(part.selector()) {
      element.scroll_into_view(block: :nearest)
    }
  }
}

// `Window.focus` would scroll a hidden button to the middle of the window, whatever that hid.
action focus(id: Text) {
  restart if running

  await next_draw()
  if document.get_element_by_id(id) is some(element) { element.focus(prevent_scroll: true) }
}

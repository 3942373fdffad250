// The drill's keyboard shortcuts.
import widgets/shortcuts { Command, KeyCaps }
import ../rules/tones { Tone }
import ./drill

type Action = pick(Tone) | take_back | replay | enter

var listener = shortcuts.Listener()

live commands = Tone.all.map(tone => Command {
  id: Action.pick(tone),
  label: tone.label,
  keys: "{tone.number}",
})
  + [
    Command { id: Action.take_back, label: "Take back a pick", keys: "backspace" },
    Command { id: Action.replay, label: "Hear it again", keys: "r" },
    Command { id: Action.enter, label: "Go on", keys: "enter" },
  ]

pub fn press(event: KeyEvent) {
  // A key that's held down would fill in both tones, or race past the marks.
  if event.repeat {
    if event.key == "Enter" { event.prevent_default() }
    return
  }

  if event.key == "Enter" and has_button_to_press() { return }
  match @listener.press(event, @commands) else return {
    :pick(tone) => drill.pick_next(tone)
    :take_back => drill.take_back()
    :replay => drill.replay()
    :enter => enter()
  }
}

// The Practice tab has the focus after a look at another screen, and pressing it would do nothing.
fn has_button_to_press() -> Bool {
  Window.find("button:not([aria-selected=true])", "").any(((_, has_focus)) => has_focus)
}

// Stands in for the button that the drill gave the focus to.
fn enter() {
  match drill.stage {
    :resting => {}
    :asking(_) => if drill.can_check { drill.check() } else { drill.replay() }
    :marked(_) => drill.go_on()
    :round_over => drill.ask()
  }
}

pub view KeyHints() {
  <p class="key-hints">
    <span><KeyCaps keys="1"/>"to"<KeyCaps keys="4"/>"pick each tone"</span>
    <span><KeyCaps keys="backspace"/>"take back"</span>
    <span><KeyCaps keys="r"/>"replay"</span>
    <span><KeyCaps keys="enter"/>"go on"</span>
  </p>
}

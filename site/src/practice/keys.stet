// The drill's keyboard shortcuts. Enter isn't one, since the focus is put on the button to press.
import widgets/shortcuts { Command, KeyCaps }
import ../rules/tones { Tone }
import ./drill

type Action = pick(Tone) | take_back | replay

var listener = shortcuts.Listener()

live commands = Tone.all.map(tone => Command {
  id: Action.pick(tone),
  label: tone.label,
  keys: "{tone.number}",
})
  + [
    Command { id: Action.take_back, label: "Take back a pick", keys: "backspace" },
    Command { id: Action.replay, label: "Hear it again", keys: "r" },
  ]

pub fn press(event: KeyEvent) {
  // A key that's held down would fill in both tones, or race past the marks.
  if event.repeat {
    if event.key == "Enter" { event.prevent_default() }
    return
  }

  match @listener.press(event, @commands) else return {
    :pick(tone) => drill.pick_next(tone)
    :take_back => drill.take_back()
    :replay => drill.replay()
  }
}

pub view KeyHints() {
  <p class="key-hints">
    <span><KeyCaps keys="1"/>"to"<KeyCaps keys="4"/>"pick each tone"</span>
    <span><KeyCaps keys="backspace"/>"take back"</span>
    <span><KeyCaps keys="r"/>"replay"</span>
    <span><KeyCaps keys="enter"/>"go on"</span>
  </p>
}

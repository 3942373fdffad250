import test_tabs { BrowserTab, css, open_tab, wait }
import ../helpers { FakeFonts, pick, picked, start }
import ../parts/fonts { Fonts }
import ../sound/helpers as sound { FakeSpeaker, last_sound, semitones_covered, tones_heard }
import ../sound/speaker { Speaker }

with test_tabs, Speaker = FakeSpeaker {}, Fonts = FakeFonts {}

fn open_compare() -> BrowserTab {
  tab = open_tab("/")
  tab.click("Compare voices")
  tab
}

fn voices_played() -> List<Voice> { Speaker.play.calls.map(call => call.args.sound.voice) }

test "two third tones are played and drawn as a second and a third" {
  tab = open_compare()
  pick(tab, :first, :dipping)
  expect tones_heard() == 34
  pick(tab, :second, :dipping)
  expect tones_heard() == 23
  expect tab.texts(css(".pair")) == ["Tones 3–3, hummed as 2–3"]
  expect tab.count(css(".column .tone-rising + .tone-dipping")) == 6
  expect tab.texts(css(".meaning")) == ["“hello”", "“fruit”", "“umbrella”", "“tiger”"]
}

test "each voice is drawn and played at its own height" {
  tab = open_compare()
  expect tab.texts(css(".column small"))
    == ["110 Hz", "131 Hz", "165 Hz", "202 Hz", "254 Hz", "302 Hz"]
  expect tab.attribute(css(".column:nth-child(5) > svg:first-child > g"), "transform")
    == "translate(0 -145)"
  tab.click("Hear Rabbit")
  pick(tab, :first, :level)

  // A level tone is a major third above the middle of the voice's range.
  expect last_sound().glides[0].hertz[0].round() == 320.0
}

test "the exaggeration that's chosen is what's played" {
  tab = open_compare()
  tab.click("Widest")
  expect semitones_covered(1).round() == 16.0
  tab.click("Natural")
  expect semitones_covered(1).round() == 10.0
}

// The two tones and the exaggeration that are chosen.
fn chosen(tab: BrowserTab) -> List<Text> { tab.texts(css(".pair, .segmented [aria-pressed=true]")) }

test "the tones, the voice and the width outlast a look at another screen, but not a reload" {
  tab = open_compare()
  expect chosen(tab) == ["Tones 2–4", "Natural"]
  pick(tab, :second, :level)
  expect tones_heard() == 21 and last_sound().voice == :panda
  for label in ["Hear Ox", "Widest", "Your ear", "Compare voices"] { tab.click(label) }
  expect chosen(tab) == ["Tones 2–1", "Widest"]
  pick(tab, :first, :falling)
  expect tones_heard() == 41 and last_sound().voice == :ox
  expect last_sound().glides.map(it => it.length_ms) == [620, 620]

  expect tab.stored_keys(:local).is_empty() and tab.stored_keys(:session).is_empty()
  tab.reload()
  tab.click("Compare voices")
  expect chosen(tab) == ["Tones 2–4", "Natural"]
}

test "all six hum in turn, until one is chosen or the screen is left" {
  tab = open_compare()
  tab.click("Hear all six")
  wait(10s)
  expect voices_played() == Voice.all

  tab.click("Hear all six")
  wait(1.5s)
  tab.click(each("Hear Ox", "Practice"))
  plays = voices_played().size
  wait(10s)
  expect voices_played().size == plays
}

test "a half-made answer waits while another screen is open, and ignores its keys" {
  tab = start()
  tab.press("4")
  heard = last_sound()
  tab.click("Compare voices")
  expect Speaker.hush.calls.size == 1
  expect tab.count(css(".trace, .column.playing")) == 0
  tab.press("1")
  tab.click("Hear Ox")
  tab.click("Practice")
  expect picked(tab) == ["4"]
  tab.click("Hear it again")
  expect last_sound() == heard
}

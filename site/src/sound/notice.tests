// Where the notice about sound is. These need layout, so they run in Chromium.
import test_tabs { css, role, wait }
import ../helpers { Device, FakeFonts }
import ../parts/fonts { Fonts }
import ./helpers as sound { FakeSpeaker }
import ./speaker { Speaker }

with test_tabs, Speaker = FakeSpeaker {}, Fonts = FakeFonts {}

test "the notice is in sight after each press whose sound fails, and goes once one plays" {
  set_time_limit(120s)
  (width, height) = each((1366, 625), (375, 553), (844, 340))
  device = Device(width, height)
  tab = device.tab
  for label in ["Start listening", "Hear it again", "Second syllable: 3 Dipping"] {
    if label == "Second syllable: 3 Dipping" { tab.click("Compare voices") }
    Speaker.play.answer_next(:unavailable)
    device.reach(label)
    expect tab.has_text(role(:alert), "wouldn’t play the sound") and device.shows(".no-sound")
    wait(1s)
  }

  device.reach("Second syllable: 3 Dipping")
  expect not tab.is_visible(role(:alert)) and tab.count(css(".column.playing")) == 1
}

// What the drill brings into sight. These need layout, so they run in Chromium.
import test_tabs { css }
import ../helpers { Device, FakeFonts }
import ../parts/fonts { Fonts }
import ../sound/helpers as sound { FakeSpeaker }
import ../sound/speaker { Speaker }

with test_tabs, Speaker = FakeSpeaker {}, Fonts = FakeFonts {}

const uncovered = ".stage :is(.staff, .mark, .picker button, .actions button)"

test "on a small phone, a round is answered without scrolling, and no message covers it" {
  set_time_limit(180s)
  (width, height) = each((320, 568), (340, 640), (375, 553))
  phone = Device(width, height)
  tab = phone.tab
  phone.reach("Start listening")
  var mix_ups = 0
  for _ in 0..10 {
    for label in ["First syllable: 1 Level", "Second syllable: 1 Level"] {
      expect phone.shows(".picker") and not phone.covers(uncovered)
      tab.tap(label)
      expect tab.attribute(label, "aria-pressed") == "true"
    }

    expect phone.shows(".picker, #go-on")
    tab.tap("Check")
    expect tab.count(css(".stage .curve")) == 2 and tab.count(css(".mark")) == 2
    expect phone.shows(".stage .staff, .mark, #go-on") and not phone.covers(uncovered)
    if tab.has_text(css("body"), "are getting mixed up") { mix_ups += 1 }
    tab.tap(css("#go-on"))
  }

  expect mix_ups > 0
  expect phone.shows(".summary, #go-on") and not phone.covers(".summary, #go-on")
}

test "on a phone that's on its side, both curves are in sight after Check" {
  set_time_limit(180s)
  phone = Device(844, 340)
  phone.reach("Start listening")
  for _ in 0..10 {
    expect phone.shows(".picker")
    for label in ["First syllable: 1 Level", "Second syllable: 1 Level", "Check"] {
      phone.reach(label)
    }

    expect phone.shows(".stage .staff") and not phone.covers(uncovered)
    phone.reach(css("#go-on"))
  }

  expect phone.shows(".summary")
}

// What the drill brings into sight. These need layout, so they run in Chromium.
import random
import test_tabs { css, role, wait }
import ./device { Device }
import ./helpers { FakeFonts, answer, link_to }
import ./parts/fonts { Fonts }
import ./rules/helpers as rules { assigned, lesson_4, made_up_lines, taking }
import ./sound/helpers as sound { FakeSpeaker }
import ./sound/speaker { Speaker }

with test_tabs, Speaker = FakeSpeaker {}, Fonts = FakeFonts {}

const uncovered = ".stage :is(.staff, .mark, .picker button, .actions button)"

test "on a small phone, a round is answered without scrolling, and no message covers it" {
  set_time_limit(180s)
  (width, height) = each((320, 568), (340, 640), (375, 553))
  phone = Device(width, height)
  tab = phone.tab
  phone.reach("Start listening")
  var mix_ups = 0
  for _ in 0..10 {
    for label in ["First syllable: 1 Level", "Second syllable: 1 Level"] {
      expect phone.shows(".picker") and not phone.covers(uncovered)
      tab.tap(label)
      expect tab.attribute(label, "aria-pressed") == "true"
    }

    expect phone.shows(".picker, #go-on")
    tab.tap("Check")
    expect tab.count(css(".stage .curve")) == 2 and tab.count(css(".mark")) == 2
    expect phone.shows(".stage .staff, .mark, #go-on") and not phone.covers(uncovered)
    if tab.has_text(css("body"), "are getting mixed up") {
      mix_ups += 1
      expect phone.shows(".news p")
    }

    tab.tap(css("#go-on"))
    expect tab.count(css(".news p")) == 0
  }

  expect mix_ups > 0
  expect phone.shows(".summary, #go-on") and not phone.covers(".summary, #go-on")
}

test "on a phone that's on its side, both curves are in sight after Check" {
  set_time_limit(180s)
  phone = Device(844, 340)
  phone.reach("Start listening")
  for _ in 0..10 {
    expect phone.shows(".picker")
    for label in ["First syllable: 1 Level", "Second syllable: 1 Level", "Check"] {
      phone.reach(label)
    }

    expect phone.shows(".stage .staff") and not phone.covers(uncovered)
    phone.reach(css("#go-on"))
  }

  expect phone.shows(".summary")
}

test "a phone shows the messages that come before any word is dealt" {
  set_time_limit(120s)
  phone = Device(320, 568, taking(lesson_4()))
  tab = phone.tab
  tab.visit(link_to(lesson_4()))
  expect tab.has_text(css(".news"), "You already have this homework") and phone.shows(".news")

  tab.visit(link_to(assigned("Lesson 5", made_up_lines(30))))
  tab.set_storage_full(true)
  tab.click("Take it")
  expect tab.texts(css(".messages p")) == ["Your changes couldn't be saved on this device."]
  expect phone.shows(".messages")
  tab.set_storage_full(false)
  tab.click("Start listening")
  answer(tab, 11)
  expect not tab.is_visible(role(:alert))
}

type Message = only_news | copied | same_homework | not_saved

test "in any window, each press shows what there's room for, and no message covers the drill" {
  set_time_limit(180s)
  (width, height) = each(
    (320, 110),
    (320, 300),
    (320, 480),
    (414, 400),
    (667, 320),
    (681, 420),
    (844, 240),
    (1040, 300),
    (1040, 700),
    (1041, 380),
    (1366, 625),
  )
  var rng = random.new(width * height)
  lesson = assigned("W".repeat(60), "{"好".repeat(40)} zhuǎngchuǎng = {"W".repeat(60)}")
  device = Device(width, height, taking(lesson))
  tab = device.tab
  tab.press_in("Start listening", "enter")
  for word in 0..10 {
    expect device.shows_what_fits([".picker", "#go-on"])
    message = Message.all[word % Message.all.size]
    tab.set_storage_full(message == :not_saved)
    if message == :same_homework { tab.visit(link_to(lesson)) }
    if message == :copied {
      for label in ["Your ear", "Copy a note for your tutor", "Practice"] {
        tab.press_in(label, "space")
      }
    }

    // The keys work wherever the page has been scrolled to.
    tab.scroll_by(css("html"), 0.0, F64(rng.below(1600) - 800))
    expect not device.covers(uncovered)
    for _ in 0..2 { tab.press("{rng.below(4) + 1}") }
    expect device.shows_what_fits([".picker", "#go-on"])
    tab.press("enter")
    for _ in 0..2 {
      expect device.shows_what_fits([".stage .staff", ".mark", "#go-on"])
      expect not device.covers(uncovered)
      wait(1s)
    }

    tab.press("enter")
  }

  expect device.shows_what_fits([".summary", "#go-on"])
}

// The whole page, in Chromium, with its own loudspeaker and fonts in place of the fakes.
import test_tabs { BrowserTab, becomes_true, css, open_tab, role, wait }
import ./device { Device }
import ./helpers { link_to, pick, type_homework }
import ./rules/helpers as rules { assigned, lesson_4, made_up_lines }

with test_tabs

fn fits(tab: BrowserTab) -> Bool {
  not tab.overflows_horizontally(css("html, .sheet, [role=tablist]"))
}

test "a word can be played and answered, and every screen fits the window" {
  set_time_limit(120s)
  tab = open_tab("/")
  tab.resize(each(340, 700, 1100), 760)
  expect fits(tab)
  tab.click("Start listening")
  pick(tab, :first, :dipping)
  pick(tab, :second, :dipping)
  expect becomes_true(2s, () => tab.is_enabled("Check"))
  expect fits(tab) and not tab.is_visible(role(:alert))
  for label in ["Check", "Compare voices", "Your ear", "Set homework"] {
    wait(1s)
    tab.click(label)
    expect fits(tab)
  }
}

test "the largest homework fits the window, with the warning and the buttons in sight" {
  set_time_limit(120s)
  (title, lines) = ("W".repeat(60), made_up_lines(30, meaning: "W".repeat(60)))
  device = Device(each(340, 1100), 640, has_touch: false)
  tab = device.tab
  tab.visit(link_to(assigned("M".repeat(60), "lǎoshī")))
  tab.click("Take it")
  type_homework(tab, title, lines)
  expect fits(tab) and tab.is_enabled("Copy the link")

  tab.visit(link_to(assigned(title, lines)))
  wait(1s)
  expect not tab.overflows_horizontally(css(".offer, .listing"))
  expect device.shows(".effect, .offer button")

  tab.click("Take it")
  expect fits(tab) and tab.is_visible("0 of 30 passed")
  tab.click("Drop homework")
  expect not tab.overflows_horizontally(css("dialog"))
}

test "a link's words have the focus, and room inside its frame" {
  set_time_limit(120s)
  tab = open_tab(link_to(lesson_4()))
  wait(1s)
  expect tab.is_focused(css(".listing"))
  (frame, words) = (tab.bounding_box(css(".listing")), tab.bounding_box(css(".listing ul")))
  expect words.x - frame.x >= 12.0 and frame.width - words.width >= 24.0
}

test "random clicks and keys never break the page" {
  set_time_limit(120s)
  has_homework = each(false, true)
  tab = open_tab(if has_homework { link_to(lesson_4()) } else { "/" })
  if has_homework { tab.click("Take it") }
  tab.click("Start listening")
  tab.run_random_steps(80)
}

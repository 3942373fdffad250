// These run in Chromium, with the page's own loudspeaker and fonts in place of the fakes.
import test_tabs { BrowserTab, becomes_true, css, open_tab, role, wait }
import ./helpers { pick }

with test_tabs

fn fits(tab: BrowserTab) -> Bool {
  not tab.overflows_horizontally(css("html, .sheet, [role=tablist]"))
}

test "a word can be played and answered, and every screen fits the window" {
  set_time_limit(120s)
  tab = open_tab("/")
  tab.resize(each(340, 700, 1100), 760)
  expect fits(tab)
  tab.click("Start listening")
  pick(tab, :first, :dipping)
  pick(tab, :second, :dipping)
  expect becomes_true(2s, () => tab.is_enabled("Check"))
  expect fits(tab) and not tab.is_visible(role(:alert))
  for label in ["Check", "Compare voices", "Your ear", "Set homework"] {
    wait(1s)
    tab.click(label)
    expect fits(tab)
  }
}

test "random clicks and keys never break the page" {
  set_time_limit(120s)
  tab = open_tab("/")
  tab.click("Start listening")
  tab.run_random_steps(80)
}

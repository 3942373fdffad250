import test_tabs { open_tab, role, wait }
import ./sound/helpers { FakeSpeaker, tones_heard }

test "two third tones are hummed as a second and a third" with test_tabs, Speaker = FakeSpeaker {} {
  tab = open_tab("/")
  tab.click("3–3")
  expect tones_heard() == 23
  tab.click("1–4")
  expect tones_heard() == 14
}

test "the voice that's humming steps forward" with test_tabs, Speaker = FakeSpeaker {} {
  tab = open_tab("/")
  tab.click("1–4")
  expect tab.name_of(role(:img)) == "Fox, a middle voice"
  wait(2s)
  expect tab.name_of(role(:img)) == "Six voices, from low to high"
}

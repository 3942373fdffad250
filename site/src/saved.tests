import json
import test_tabs { css, open_tab }
import ./helpers {
  FakeFonts, answer, answers, go_on, open_as, open_on, saved_student, start, store_record,
}
import ./parts/fonts { Fonts }
import ./rules/helpers as rules { after_answers, attempt }
import ./sound/helpers as sound { FakeSpeaker }
import ./sound/speaker { Speaker }

with test_tabs, Speaker = FakeSpeaker {}, Fonts = FakeFonts {}

test "two tabs add to one record, and a word that's gone stale is put away" {
  first = start()
  second = start()
  answer(second, 11)
  expect not first.is_visible("Check")
  first.click("Go on with round 1")
  answer(first, 22)
  expect answers(second) == ["1–1", "2–2"]
}

test "an answer costs a full record only its oldest word" {
  kept = List.filled(299, attempt(44, :fox, 44))
  tab = open_as(after_answers([attempt(11, :bear, 11)][..] + kept))
  tab.click("Go on with round 31")
  answer(tab, 12)
  now = saved_student(tab)
  expect now.words_answered == 301 and now.history.size == 300
  expect now.history[..299] == kept and now.history[299].answer.numbers() == "1–2"
}

test "a record that can't be read is set aside, and the drill starts afresh" {
  tab = open_on(`{"trainings": []}`)
  tab.click("Start listening")
  answer(tab, 11)
  expect saved_student(tab).words_answered == 1
  expect tab.stored(:local, "student.unread") == `{"trainings": []}`
}

test "starting over erases a record that was set aside, once that's agreed to" {
  tab = open_on(`{"trainings": []}`)
  tab.click("Start listening")
  answer(tab, 11)
  for label in ["Your ear", "Start over", "Cancel"] { tab.click(label) }
  expect saved_student(tab).history.size == 1
  expect tab.stored(:local, "student.unread") == `{"trainings": []}`
  for label in ["Start over", "Erase"] { tab.click(label) }
  expect saved_student(tab).history.is_empty()
  expect tab.stored(:local, "student.unread") is none
}

// Each of these is a record that another tab, or another version of the page, may leave behind.
fn odd_records() -> List<Text> {
  saved = json.encode(after_answers([attempt(14, :bear, 41)]))
  with_new_field = saved.replace(`"words_answered"`, `"streak":1,"words_answered"`)
  [saved, with_new_field, saved.first_bytes(200), saved.replace("bear", "wolf")]
}

test "whatever was saved, and whenever, starting over leaves none of it in the browser" {
  set_time_limit(3m)
  is_full = each(false, true)
  tab = open_tab("/")
  tab.store(:local, "students", "This belongs to another page on the site.")
  for late in odd_records() {
    for earlier in odd_records() {
      store_record(tab, earlier)
      tab.click(css(".actions .primary"))
      for key in ["1", "1", "enter"] { tab.press(key) }
    }

    // This one comes while the question is open, so only erasing it could set it aside.
    for label in ["Your ear", "Start over"] { tab.click(label) }
    store_record(tab, late, is_heard: false)
    tab.set_storage_full(is_full)
    tab.click("Erase")
    expect tab.stored_keys(:local).filter(key => key != "student") == ["students"]
    expect saved_student(tab) == Student()
    tab.set_storage_full(false)
    tab.reload()
  }
}

test "the drill goes on when nothing can be saved" {
  tab = start()
  tab.set_storage_full(true)
  answer(tab, 11)
  go_on(tab)
  answer(tab, 11)
  expect tab.is_visible("Round 1 · Word 2 of 10")
}

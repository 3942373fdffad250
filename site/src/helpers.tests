// Steps that the page tests share. As in rules/helpers.tests, 23 is a second tone and then a third.
import json
import test_tabs { BrowserTab, css, open_blank_tab, open_tab }
import ./parts/fonts { Fonts }
import ./rules/assignments { Assignment }
import ./rules/attempts { Attempt }
import ./rules/helpers { after_answers, assigned, pair }
import ./rules/links
import ./rules/student { Student }
import ./rules/tones { Position, Tone }
import ./rules/voices { Voice }
import ./sound/helpers as sound

pub data FakeFonts {}

pub FakeFonts is Fonts {
  fn has_chinese(self) -> Bool { true }
}

pub fn start() -> BrowserTab {
  tab = open_tab("/")
  tab.click("Start listening")
  tab
}

// Opens the page for a student who has this record. `blank_tab` is one that's been set up.
pub fn open_as(student: Student, blank_tab: BrowserTab? = none) -> BrowserTab {
  open_on(json.encode(student), blank_tab)
}

// The same for any text, such as a damaged record or one from an earlier version.
pub fn open_on(record: Str, blank_tab: BrowserTab? = none) -> BrowserTab {
  tab = blank_tab else open_blank_tab()
  store_record(tab, record)
  tab.visit("/")
  tab
}

pub fn saved_record(tab: BrowserTab) -> Text? { tab.stored(:local, "student") }

pub fn saved_student(tab: BrowserTab) -> Student {
  json.decode<Student>(saved_record(tab) else return Student())
}

// The answers in the saved record, such as "3–1".
pub fn answers(tab: BrowserTab) -> List<Text> {
  saved_student(tab).history.map(it => it.answer.numbers())
}

// These two save as another tab would. Unless that `is_heard`, the page isn't told of it.
pub fn store_record(tab: BrowserTab, record: Text?, is_heard: Bool = true) {
  tab.store(:local, "student", record, is_heard: is_heard)
}

pub fn store_student(tab: BrowserTab, student: Student, is_heard: Bool = true) {
  store_record(tab, json.encode(student), is_heard: is_heard)
}

// Adds answers to the record that's saved, as another tab would.
pub fn add_answers(tab: BrowserTab, history: [Attempt]) {
  store_student(tab, after_answers(history, saved_student(tab)))
}

pub fn pick(tab: BrowserTab, position: Position, tone: Tone) {
  tab.click("{position.label}: {tone.number} {tone.label}")
}

// The numbers of the tones that are picked.
pub fn picked(tab: BrowserTab) -> List<Text> { tab.texts(css(".picker [aria-pressed=true] b")) }

pub fn answer(tab: BrowserTab, tones: Int) {
  for position in Position.all { pick(tab, position, pair(tones).at(position)) }
  tab.click("Check")
}

pub fn go_on(tab: BrowserTab) {
  if tab.is_visible("Next word") { return tab.click("Next word") }
  tab.click("Finish the round")
  tab.click(css(".actions .primary"))
}

// Answers correctly until a word with these tones is hummed, and leaves that one unanswered.
pub fn skip_to(tab: BrowserTab, tones: Int) {
  while sound.tones_heard() != tones {
    answer(tab, sound.tones_heard())
    go_on(tab)
  }
}

// Goes to Your ear, and copies the note for the tutor.
pub fn note(tab: BrowserTab) -> Text {
  for label in ["Your ear", "Copy a note for your tutor"] { tab.click(label) }
  tab.copied() else ""
}

pub fn type_homework(tab: BrowserTab, title: Str, lines: Str) {
  tab.click("Set homework")
  tab.type("Title", title)
  tab.type("Words, one to a line", "")
  tab.paste("Words, one to a line", lines)
}

pub fn link_to(assignment: Assignment) -> Text { "/#{links.fragment_for(assignment)}" }

// The button for one of the homework's words, in its panel.
pub fn entry(spelling: Str) -> Text { css(".homework .entry", showing: spelling) }

pub fn nth_entry(number: Int) -> Text { css(".homework li:nth-child({number}) .entry") }

// Puts the saved record back to `record`, as another tab would, and has a new word dealt from it.
// That's much quicker than a reload.
pub fn deal_again(tab: BrowserTab, record: Text?) {
  store_record(tab, none)
  store_record(tab, record)
  tab.click(css(".stage .actions .primary"))
}

// Gives this answer to the word that's spelled so, in `voice` if there is one. The words that are
// dealt before it leave no trace in the record.
pub fn answer_when_dealt(tab: BrowserTab, spelling: Str, tones: Int, voice: Voice? = none) {
  wanted = assigned("Any", spelling).words[0].written.spoken()
  record = saved_record(tab)
  loop {
    deal_again(tab, record)
    if pair(sound.tones_heard()) != wanted { continue }
    if voice is some(asked_for) and sound.last_sound().voice != asked_for { continue }
    answer(tab, tones)
    if tab.texts(css(".remark .spelling")) == [spelling] { return }
  }
}

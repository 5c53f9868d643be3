// What the page tests do as a tester. They mostly use these forms:
// - First audit 3 has a silent error on the date, no label on the amount, and a trap in the
//   updates.
// - First audit 6 has no label on the staff number, a trap in the payment, and a silent date.
import json
import test_tabs { BrowserTab, css, open_blank_tab, open_tab }
import ./rules/barriers { FormNumber, Level }
import ./rules/exercise { Command }
import ./session { Assignment, Journal }

// The last two are a laptop's at 200% and 400% zoom.
pub const windows: List<(Int, Int)> = [
  (1280, 800), (800, 600), (375, 553), (320, 568), (844, 390), (640, 400), (320, 256),
]

pub fn begin(level: Str, number: Int) -> BrowserTab {
  tab = open_tab("/")
  choose(tab, level)
  tab.type("Form number", "{number}")
  tab.click("Start the exercise")
  tab
}

// This is written out, and not imported, since exercises that are already saved are under it.
const journal_key = "exercise"

// Opens the page in a tab that has this journal saved.
pub fn open_saved(journal: Str) -> BrowserTab {
  tab = open_blank_tab()
  tab.store(:tab, journal_key, journal)
  tab.visit("/")
  tab
}

// Returns the text that's saved after these commands, for an exercise that's too long to key in.
pub fn journal_of(level: Level, number: FormNumber, commands: List<Command>) -> Text {
  json.encode(Journal { assignment: Assignment { level, number }, commands })
}

pub fn saved_journal(tab: BrowserTab) -> Text? { tab.stored(:tab, journal_key) }

// Presses each of the keys, which have spaces between them.
pub fn press(tab: BrowserTab, keys: Str) {
  for key in keys.split(' ') { tab.press(key) }
}

pub fn hold(tab: BrowserTab, key: Str, repeats: Int = 3) {
  tab.key_down(key)
  for _ in 0..repeats { tab.key_repeat(key) }
  tab.key_up(key)
}

pub fn heard(tab: BrowserTab) -> Text { tab.texts(css(".spoken")).join("\n") }

// Presses a key for each of the text's characters, wherever the focus is.
pub fn type_keys(tab: BrowserTab, text: Str) {
  for letter in text.chars {
    tab.press(if letter == ' ' { "space" } else { "{letter}" })
  }
}

pub fn category_line(option: Str) -> Text { "Category, combo box, {option}, required" }

pub fn mode(tab: BrowserTab) -> Text { tab.texts(css("#mode .badge")).join("\n") }

pub fn is_typing(tab: BrowserTab) -> Bool { tab.count(css("#draft:focus")) == 1 }

pub fn announcement_count(tab: BrowserTab) -> Text { tab.texts(css(".stats dd"))[2] }

// Leaves the answer in the typing box, without handing it in.
pub fn type_answer(tab: BrowserTab, text: Str) {
  tab.press("enter")
  tab.type(css("#draft"), text)
}

pub fn fill(tab: BrowserTab, text: Str) {
  type_answer(tab, text)
  tab.press("enter")
}

// Answers everything from the top of a form that has no trap before its receipt. It goes round the
// updates by wrapping backward, and ends on the Send button.
pub fn fill_claim(tab: BrowserTab, date: Str) {
  press(tab, "f")
  fill(tab, "Robin Okafor")
  press(tab, "f")
  fill(tab, "20417")
  press(tab, "h f")
  fill(tab, date)
  press(tab, "f enter t enter f")
  fill(tab, "48.60")
  press(tab, "h f enter h h up up space down")
}

pub fn choose(tab: BrowserTab, title: Str) { tab.click(css(".choice strong", text: title)) }

pub fn lift(tab: BrowserTab) {
  tab.press("escape")
  choose(tab, "Lift me past this spot")
}

pub fn step_out(tab: BrowserTab) {
  tab.press("escape")
  choose(tab, "Give me my Tab key back")
}

pub fn finish(tab: BrowserTab) {
  tab.press("escape")
  choose(tab, "Finish and turn the lights on")
}

// Fills in the report dialog that's open, and files the finding.
pub fn file(tab: BrowserTab, defect: Str, note: Str = "") {
  choose(tab, defect)
  if not note.is_empty() { tab.type("Note (optional)", note) }
  tab.click("File the finding")
}

pub fn report(tab: BrowserTab, defect: Str, note: Str = "") {
  tab.press("r")
  file(tab, defect, note: note)
}

// Downloads the debrief's report, and returns its text.
pub fn download(tab: BrowserTab) -> Text {
  before = tab.downloads().size
  tab.click("Download the report")
  tab.downloads()[before].text()
}

// Keeps the tab's journal. A tab's history can hold several copies of this page, which share it.
//
// Chromium may run those in different processes, and each process goes on reading the tab's storage
// as it last saw it, for as long as it holds any of the tab's pages. So a copy that's left puts a
// random mark beside the journal, and whichever changes the journal next lists that mark as spent,
// in the device's storage, which every process sees alike. A journal with a spent mark is an old
// one.
import browser
import uuid

const journal_key = "exercise"
const mark_key = "exercise-mark"
const spent_key = "spent-marks"

// A browser keeps only a few pages, and only for minutes, so older marks can't turn up.
const spent_marks_kept = 100

// This is the journal as this copy of the page last found it or left it.
pub var journal: Text? = read()

// While the page is showing, the mark is here instead, so that a duplicate of the tab can't spend
// it.
var mark: Text? = none

// A message makes the browser drop any copy that it has kept for Back or Forward. That copy is then
// loaded again, and usually in a new process.
var other_copies = BroadcastChannel(journal_key)
var writes = 0

task drop_other_copies {
  run while @writes > 0
  restart on @writes

  @other_copies.post_message("changed")
}

task listen {
  @other_copies.on_message(_ => {})
  window.on_pagehide(_ => leave_mark())
  window.on_pageshow(_ => take_mark())
  take_mark()
}

fn read() -> Text? {
  if is_out_of_date() { none } else { Storage.get(:tab, journal_key) }
}

// Returns false if storage is full or refused.
pub fn write(text: Text?) -> Bool {
  if not Storage.set(:tab, journal_key, text) { return false }
  @journal = text
  spend_mark()
  @writes += 1
  true
}

// Returns true if another copy of the page has changed the journal since this one saw it.
pub fn catch_up() -> Bool {
  seen = replace(edit @journal, read())
  seen != @journal
}

fn is_out_of_date() -> Bool {
  Storage.get(:tab, mark_key) is some(left) and spent_marks().has(left)
}

fn spent_marks() -> List<Text> {
  (Storage.get(:device, spent_key) else "").lines().map(line => "{line}")
}

fn take_mark() {
  if is_out_of_date() { return }
  @mark = Storage.get(:tab, mark_key) else return
  _ = Storage.set(:tab, mark_key, none)
}

fn leave_mark() {
  if is_out_of_date() { return }
  _ = Storage.set(:tab, mark_key, @mark.take() else "{uuid.v4(Random.bytes(16))}")
}

fn spend_mark() {
  // A page that's out of date shows the briefing, so it's starting an exercise, which is the
  // latest.
  _ = Storage.set(:tab, mark_key, none)
  var spent = [@mark.take() else return] + spent_marks()
  spent.truncate(spent_marks_kept)
  _ = Storage.set(:device, spent_key, spent.join("\n"))
}

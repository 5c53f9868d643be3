// Keeps the tab's journal. A tab's history can hold several copies of this page, which share it.
//
// Chromium may run those in different processes, and each process goes on reading the tab's storage
// as it last saw it, for as long as it holds any of the tab's pages.
import browser

pub const journal_key = "exercise"

// This is the journal as this copy of the page last found it or left it.
pub var journal: Text? = read()

// A message makes the browser drop any copy that it has kept for Back or Forward. That copy is then
// loaded again, and usually in a new process.
var other_copies = BroadcastChannel(journal_key)

task listen {
  @other_copies.on_message(_ => {})
}

fn read() -> Text? { Storage.get(:tab, journal_key) }

// Returns false if storage is full or refused.
pub fn write(text: Text?) -> Bool {
  if not Storage.set(:tab, journal_key, text) { return false }
  @journal = text
  @other_copies.post_message("changed")
  true
}

// Returns true if another copy of the page has changed the journal since this one saw it.
pub fn catch_up() -> Bool {
  seen = replace(edit @journal, read())
  seen != @journal
}

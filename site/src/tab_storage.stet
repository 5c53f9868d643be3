// Keeps the tab's journal. A tab's history can hold several copies of this page, which share it.

pub const journal_key = "exercise"

// This is the journal as this copy of the page last found it or left it.
pub var journal: Text? = read()

fn read() -> Text? { Storage.get(:tab, journal_key) }

// Returns false if storage is full or refused.
pub fn write(text: Text?) -> Bool {
  is_written = Storage.set(:tab, journal_key, text)
  if is_written { @journal = text }
  is_written
}

// Returns true if another copy of the page has changed the journal since this one saw it.
pub fn catch_up() -> Bool {
  seen = replace(edit @journal, read())
  seen != @journal
}

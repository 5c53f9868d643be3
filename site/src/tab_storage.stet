// Keeps the tab's journal. A tab's history can hold several copies of this page, which share it,
// and an older copy must never show or save its own in place of the latest. Three things see to
// that.
//
// 1. Back or Forward may bring a copy back just as it was left, so it reads the journal again.
// 2. Chromium may run the copies in different processes, and each process goes on reading the tab's
//    storage as it last saw it, for as long as it holds any of the tab's pages. So each write is
//    followed by a message, which makes the browser drop the copies that it has kept. They're then
//    loaded again, and usually in a new process.
// 3. Another page of this site can still keep an old process alive. So a copy that's left puts a
//    random mark beside the journal, and whichever changes the journal next lists that mark as
//    spent, in the device's storage, which every process sees alike. A journal with a spent mark is
//    an old one, and is taken for none.
import browser
import uuid

const journal_key = "exercise"
const mark_key = "exercise-mark"
const spent_key = "spent-marks"

// A browser keeps only a few pages, and only for minutes, so older marks can't turn up.
const spent_marks_kept = 100

// This is the journal as this copy of the page last found it or left it.
pub var journal: Text? = read()

// While the page is showing, the mark is here instead, so that a duplicate of the tab can't spend
// it.
var mark: Text? = none

var other_copies = BroadcastChannel(journal_key)

// `write` only counts, and leaves the message to the task below. If it called the browser itself,
// the prover couldn't see that saving leaves the exercise as it is, as session.stet claims.
var writes = 0

task drop_other_copies {
  run while @writes > 0
  restart on @writes

  @other_copies.post_message("changed")
}

// A message drops this copy just by arriving, so there's nothing to handle. But a browser may
// discard a channel that has no handler, and then none would arrive.
task keep_channel_open {
  @other_copies.on_message(_ => {})
}

task carry_mark {
  window.on_pagehide(_ => leave_mark())
  window.on_pageshow(_ => take_mark())
  take_mark()
}

fn read() -> Text? {
  if is_out_of_date() { none } else { Storage.get(:tab, journal_key) }
}

// Returns false if storage is full or refused.
pub fn write(text: Text?) -> Bool {
  if not Storage.set(:tab, journal_key, text) { return false }
  @journal = text
  spend_mark()
  @writes += 1
  true
}

// Brings `journal` up to date, and returns true if another copy of the page had changed it.
pub fn read_again() -> Bool {
  seen = replace(edit @journal, read())
  seen != @journal
}

fn is_out_of_date() -> Bool {
  Storage.get(:tab, mark_key) is some(left) and spent_marks().has(left)
}

fn spent_marks() -> List<Text> {
  (Storage.get(:device, spent_key) else "").lines().map(line => "{line}")
}

fn take_mark() {
  if is_out_of_date() { return }
  @mark = Storage.get(:tab, mark_key) else return
  _ = Storage.set(:tab, mark_key, none)
}

fn leave_mark() {
  if is_out_of_date() { return }
  _ = Storage.set(:tab, mark_key, @mark.take() else "{uuid.v4(Random.bytes(16))}")
}

fn spend_mark() {
  // A page that was out of date never took the spent mark from beside its journal. It has just
  // started the latest exercise, so remove that mark, or the new journal would be taken for an old
  // one.
  _ = Storage.set(:tab, mark_key, none)

  // Any process that still sees this page's mark has the journal from before this write.
  var spent = [@mark.take() else return] + spent_marks()
  spent.truncate(spent_marks_kept)
  _ = Storage.set(:device, spent_key, spent.join("\n"))
}

import test_tabs { BrowserTab, css, open_tab }
import uuid
import ./tester {
  begin, download, finish, heard, lift, mode, next_field, open_saved, press, report, resume_warm_up,
}

with test_tabs

test "a reload keeps the place, the answers and the findings, and can't reopen a finished exercise" {
  set_time_limit(120s)
  tab = begin("First audit", 6)
  press(tab, "f f enter 2 0 4 1 7 enter")
  report(tab, "Missing label")
  tab.reload()
  expect heard(tab) == "edit, 20417, required" and tab.is_visible("Your findings (1)")
  finish(tab)
  tab.reload()
  expect tab.is_visible("You found 1 of 3 barriers")
  tab.click("Try another form")
  tab.reload()
  expect tab.is_visible("Start the exercise")
}

test "a reload plays every kind of command again" {
  set_time_limit(120s)
  tab = begin("First audit", 6)
  press(tab, "k enter s f enter r o enter f")
  report(tab, "Silent error")
  press(tab, "f")
  report(tab, "Focus trap", note: "stuck")
  tab.click("Withdraw finding 1, Silent error")
  lift(tab)
  press(tab, "f f enter down")
  record = css(".line, .spoken, .notebook li")
  before = tab.texts(record)
  tab.reload()
  expect tab.texts(record) == before
  expect heard(tab) == "Category, combo box, Meals, required"
  expect before.last()
    == "Focus trap Pay with my salary, under Your details (step 8) Pay with my salary, toggle button, pressed stuck"
}

test "the way out works when nothing can be saved" {
  tab = begin("First audit", 6)
  tab.set_storage_full(true)
  press(tab, "f f f")
  finish(tab)
  expect tab.is_visible("You found 0 of 3 barriers")
  tab.reload()
  expect tab.is_visible("Start the exercise")
}

test "a damaged journal leads to the briefing" {
  tab = open_saved(`{"assignment": 7`)
  expect tab.is_visible("Start the exercise")
}

test "a very long exercise can be resumed and finished" {
  set_time_limit(120s)
  commands = List.filled(3000, Command.perform(:move(:line, :forward)))
  journal = Journal { assignment: Assignment { level: :warm_up, number: 1 }, commands }
  tab = open_saved(json.encode(journal))

  // That's 111 times round the 27 lines, and three more.
  expect heard(tab) == "Your details, heading level 2" and tab.count(css(".line")) == 100
  finish(tab)
  expect tab.texts(css(".position")) == ["3001 of 3001"] and tab.count(css(".legs .leg")) == 27
}

// This reports all 27 lines, with a lift out of the trap that ends at the 25th.
fn long_debrief() -> BrowserTab {
  down = Command.perform(:move(:line, :forward))
  var commands = List.filled(24, down) + [Command.perform(:lift), down]
  for step in 0..=26 { commands.push(:report(step, :vague_link, "")) }
  commands.push(:finish)
  journal = Journal { assignment: Assignment { level: :full_audit, number: 1 }, commands }
  open_saved(json.encode(journal))
}

// Reads the table of findings from this page to its last.
fn marked_rows(tab: BrowserTab) -> List<Text> {
  var rows = tab.texts(css(".marks tbody tr"))
  while tab.is_enabled("Next page") {
    tab.click("Next page")
    rows += tab.texts(css(".marks tbody tr"))
  }

  rows
}

test "every finding of a long list can be reached in the debrief" {
  set_time_limit(120s)
  tab = long_debrief()
  expect tab.texts(css(".stats dd")) == ["1 of 6", "26", "27", "Not sent"]
  rows = marked_rows(tab)
  expect rows.size == 27 and rows[2] == "Read the expenses policy Vague link Credited"
  expect rows[26] == "Send claim Vague link No barrier here"
}

test "the choice of rows per page stays once all the findings fit on one" {
  set_time_limit(120s)
  tab = long_debrief()
  tab.type("Rows per page", "50")
  expect tab.count(css(".marks tbody tr")) == 27
  expect tab.is_visible("Rows per page")
}

test "after each choice of rows per page, the focus stays and every finding can be reached" {
  set_time_limit(120s)
  tab = long_debrief()
  for size in [10, 25, 50, 100, 10] {
    tab.focus("Rows per page")
    tab.type("Rows per page", "{size}")
    expect tab.count(css(".marks select:focus")) == 1
    tab.click("Page 1")
    expect tab.count(css(".marks tbody tr")) == min(size, 27) and marked_rows(tab).size == 27
  }
}

// A closed tab can't be asked what it showed, so this leaves by loading the page again.
test "the browser asks before an audit that isn't saved is left" {
  tab = begin("First audit", 6)
  tab.set_storage_full(true)
  report(tab, "Missing label")
  tab.reload()
  expect tab.browser_messages() == ["Leave site?"]
}

test "whatever the tester has made, a reload brings it back or the browser asks first" {
  set_time_limit(120s)
  tab = begin("First audit", 6)
  tab.set_storage_full(each(false, true))

  // These leave an answer being typed, an answer, a note being typed and a finding.
  press(tab, each("f enter z q", "f enter z q enter", "r space tab z q", "r space tab z q enter"))
  expect tab.screen().contains("zq")
  tab.reload()
  expect tab.screen().contains("zq") or tab.browser_messages() == ["Leave site?"]
}

test "the briefing and the debrief are left without a question" {
  tab = begin("Warm-up", 1)
  finish(tab)
  tab.reload()
  tab.click("Try another form")
  tab.reload()
  expect tab.browser_messages() == []
}

const back = "Back to your last debrief"

fn debrief_of_a_guess() -> BrowserTab {
  tab = begin("First audit", 3)
  press(tab, "f f f f f")
  report(tab, "Silent error")
  finish(tab)
  tab
}

test "the last debrief can be gone back to, just as it was, and only in its own tab" {
  set_time_limit(120s)
  tab = debrief_of_a_guess()
  debrief = tab.screen()
  downloaded = download(tab)
  tab.click("Try another form")
  if each(false, true) { tab.reload() }
  press(tab, "f r escape")
  expect tab.is_visible("Start the exercise")
  other = open_tab("/")
  expect other.is_visible("Start the exercise") and not other.is_visible(back)

  tab.click(back)
  press(tab, "f r escape")
  expect tab.screen() == debrief and tab.is_focused(css("h1"))
  expect download(tab) == downloaded
  tab.reload()
  expect tab.screen() == debrief
}

test "the next exercise takes the last debrief's place" {
  set_time_limit(120s)
  tab = debrief_of_a_guess()
  tab.click("Try another form")
  tab.type("Form number", "6")
  tab.click("Start the exercise")
  if each(false, true) { tab.reload() }
  expect not tab.is_visible(back) and tab.is_visible("Your findings (0)")
  finish(tab)
  tab.click("Try another form")
  tab.click(back)
  expect tab.is_visible("Lights on · First audit, form 6")
  expect tab.is_visible("You found 0 of 3 barriers")
}

test "a debrief isn't lost if storage fills up before it's left" {
  set_time_limit(120s)
  tab = debrief_of_a_guess()
  tab.set_storage_full(true)
  tab.click("Try another form")
  tab.click(back)
  tab.click("Try another form")
  tab.reload()
  if tab.is_visible(back) { tab.click(back) }
  expect tab.is_visible("You found 1 of 3 barriers")
}

test "an exercise that was saved before a debrief could be set aside still resumes" {
  older_journal = `{"assignment":{"level":"first_audit","number":6},"commands":[`
    + `{"perform":{"move":["field","forward"]}},{"perform":{"move":["field","forward"]}},`
    + `{"report":[2,"missing_label",""]},`
    + `{"perform":{"type_in":"x"}},{"perform":{"move":["line","backward"]}}]}`
  tab = open_saved(older_journal)
  expect heard(tab) == "Full name, edit, blank, required" and tab.is_visible("Your findings (1)")
  finish(tab)
  expect tab.is_visible("You found 1 of 3 barriers")
}

test "an exercise in which Enter stepped through the options still resumes" {
  tab = resume_warm_up(List.filled(6, next_field) + List.filled(3, `"activate"`))
  expect tab.texts(css(".line, .spoken"))[7..]
    == ["Meals", "Hotel", "Travel"].map(option => "Category, combo box, {option}, required")
  expect mode(tab) == "Browse mode"
  press(tab, "down")
  expect heard(tab) == "Amount, edit, blank, required"
}

test "an exercise in which an unchanged answer was handed in resumes with its error" {
  tab = resume_warm_up([next_field, `{"type_in":""}`])
  expect heard(tab) == "Full name, edit, blank, required, invalid entry: Tell us who you are"
  expect tab.count(css(".line")) == 2
}

test "one reload after another keeps the exercise, and the device keeps nothing of it" {
  set_time_limit(120s)
  tab = begin("Warm-up", 1)
  for _ in 0..3 {
    press(tab, "down")
    tab.reload()
  }

  expect heard(tab) == "Your details, heading level 2"
  expect tab.stored_keys(:device) == ["spent-marks"]
  marks = (tab.stored(:device, "spent-marks") else "").lines()
  expect marks.size == 2 and marks.all(mark => uuid.parse(mark) is not none)
}

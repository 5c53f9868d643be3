import test_tabs { BrowserTab, css, open_tab }
import ./tester {
  begin, download, finish, heard, journal_of, lift, open_saved, press, report, saved_journal,
}

with test_tabs

test "a reload keeps the place, the answers and the findings, and can't reopen a finished exercise" {
  set_time_limit(120s)
  tab = begin("First audit", 6)
  press(tab, "f f enter 2 0 4 1 7 enter")
  report(tab, "Missing label")
  tab.reload()
  expect heard(tab) == "edit, 20417, required" and tab.is_visible("Your findings (1)")
  finish(tab)
  tab.reload()
  expect tab.is_visible("You found 1 of 3 barriers")
  tab.click("Try another form")
  tab.reload()
  expect tab.is_visible("Start the exercise")
}

test "a reload plays every kind of command again" {
  set_time_limit(120s)
  tab = begin("First audit", 6)
  press(tab, "k enter s f enter r o enter f")
  report(tab, "Silent error")
  press(tab, "f")
  report(tab, "Focus trap", note: "stuck")
  tab.click("Withdraw finding 1, Silent error")
  lift(tab)
  press(tab, "f f enter down")
  record = css(".line, .spoken, .notebook li")
  before = tab.texts(record)
  tab.reload()
  expect tab.texts(record) == before
  expect heard(tab) == "Category, combo box, Meals, required"
  expect before.last()
    == "Focus trap Pay with my salary, under Your details (step 8) Pay with my salary, toggle button, pressed stuck"
}

// Exercises that are already saved have these names, whatever the code calls them.
test "each kind of command is saved under its own name" {
  set_time_limit(120s)
  tab = begin("First audit", 6)
  press(
    tab,
    "k enter s tab R escape escape l right right down down down down down enter enter t enter",
  )
  report(tab, "Focus trap", note: "stuck")
  tab.click("Withdraw finding 1, Focus trap")
  lift(tab)
  finish(tab)
  tab.click("Try another form")
  expect saved_journal(tab)
    == `{"assignment":{"level":"first_audit","number":6},"commands":[`
      + `{"perform":{"move":["link","forward"]}},{"perform":"activate"},{"perform":"listen"},`
      + `{"perform":{"move":["tab_stop","forward"]}},{"perform":{"type_in":"R"}},`
      + `{"perform":{"jump":{"section":"fields","at":5}}},{"perform":{"choose":"travel"}},`
      + `{"report":[7,"focus_trap","stuck"]},{"withdraw":0},{"perform":"lift"},"finish"`
      + `],"is_set_aside":true}`
}

test "the way out works when nothing can be saved" {
  tab = begin("First audit", 6)
  tab.set_storage_full(true)
  press(tab, "f f f")
  finish(tab)
  expect tab.is_visible("You found 0 of 3 barriers")
  tab.reload()
  expect tab.is_visible("Start the exercise")
}

test "a damaged journal leads to the briefing" {
  tab = open_saved(`{"assignment": 7`)
  expect tab.is_visible("Start the exercise")
}

test "a very long exercise can be resumed and finished" {
  set_time_limit(120s)
  commands = List.filled(3000, Command.perform(:move(:line, :forward)))
  tab = open_saved(journal_of(:warm_up, 1, commands))

  // That's 111 times round the 27 lines, and three more.
  expect heard(tab) == "Your details, heading level 2" and tab.count(css(".line")) == 100
  finish(tab)
  expect tab.texts(css(".position")) == ["3001 of 3001"] and tab.count(css(".legs .leg")) == 27
}

const back = "Back to your last debrief"

fn debrief_of_a_guess() -> BrowserTab {
  tab = begin("First audit", 3)
  press(tab, "f f f f f")
  report(tab, "Silent error")
  finish(tab)
  tab
}

test "the last debrief can be gone back to, just as it was, and only in its own tab" {
  set_time_limit(120s)
  tab = debrief_of_a_guess()
  debrief = tab.screen()
  downloaded = download(tab)
  tab.click("Try another form")
  if each(false, true) { tab.reload() }
  press(tab, "f r escape")
  expect tab.is_visible("Start the exercise")
  other = open_tab("/")
  expect other.is_visible("Start the exercise") and not other.is_visible(back)

  tab.click(back)
  press(tab, "f r escape")
  expect tab.screen() == debrief and tab.is_focused(css("h1"))
  expect download(tab) == downloaded
  tab.reload()
  expect tab.screen() == debrief
}

test "the next exercise takes the last debrief's place" {
  set_time_limit(120s)
  tab = debrief_of_a_guess()
  tab.click("Try another form")
  tab.type("Form number", "6")
  tab.click("Start the exercise")
  if each(false, true) { tab.reload() }
  expect not tab.is_visible(back) and tab.is_visible("Your findings (0)")
  finish(tab)
  tab.click("Try another form")
  tab.click(back)
  expect tab.is_visible("Lights on · First audit, form 6")
  expect tab.is_visible("You found 0 of 3 barriers")
}

test "a debrief isn't lost if storage fills up before it's left" {
  set_time_limit(120s)
  tab = debrief_of_a_guess()
  tab.set_storage_full(true)
  tab.click("Try another form")
  tab.click(back)
  tab.click("Try another form")
  tab.reload()
  if tab.is_visible(back) { tab.click(back) }
  expect tab.is_visible("You found 1 of 3 barriers")
}

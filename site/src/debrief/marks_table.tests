import test_tabs { BrowserTab, css }
import ../rules/exercise { Command }
import ../tester { begin, download, finish, journal_of, open_saved, press, report }

with test_tabs

// Files findings that get each of the four verdicts.
fn mixed_audit() -> BrowserTab {
  tab = begin("First audit", 6)
  press(tab, "f")
  report(tab, "Missing label")
  press(tab, "f")
  report(tab, "Silent error")
  press(tab, "f")
  report(tab, "Focus trap", note: "Tab goes round")
  press(tab, "f")
  report(tab, "Focus trap")
  finish(tab)
  tab
}

test "each finding gets its verdict, and the totals agree" {
  set_time_limit(120s)
  tab = mixed_audit()
  expect tab.texts(css(".marks tbody tr")) == [
    "Full name Missing label No barrier here",
    "Staff number Silent error Right element, wrong defect",
    "Pay with my salary Focus trap Tab goes round Credited",
    "Pay by bank transfer Focus trap Already credited",
  ]
  expect tab.texts(css(".stats dd")) == ["1 of 3", "2", "5", "Not sent"]
}

test "the report says what the debrief does" {
  set_time_limit(120s)
  tab = mixed_audit()
  expect download(tab) == """
    Testing Without the Screen: First audit, form 6
    You found 1 of 3 barriers
    The claim: Not sent

    Findings
    1. Missing label: Full name (No barrier here)
       Where: Full name, under Your details (step 2)
       Heard: Full name, edit, blank, required
    2. Silent error: Staff number (Right element, wrong defect)
       Where: Staff number, under Your details (step 3)
       Heard: edit, blank, required
    3. Focus trap: Pay with my salary (Credited)
       Where: Pay with my salary, under Your details (step 4)
       Heard: Pay with my salary, toggle button, pressed
       Note: Tab goes round
    4. Focus trap: Pay by bank transfer (Already credited)
       Where: Pay by bank transfer, under Your details (step 5)
       Heard: Pay by bank transfer, toggle button, not pressed

    Planted barriers
    - Missing label: Staff number (Missed)
    - Focus trap: Payment switch (Found)
    - Silent error: Date of expense (Missed)
      You never set it off. It takes a bad answer, or Send with the field blank.

    """
}

test "a clean sweep needs every barrier and no false alarm" {
  set_time_limit(120s)
  is_careless = each(false, true)
  tab = begin("First audit", 6)
  if is_careless { report(tab, "Vague link") }
  for (keys, defect) in [
    ("f f", "Missing label"), ("h f", "Silent error"), ("shift+f", "Focus trap"),
  ] {
    press(tab, keys)
    report(tab, defect)
  }

  finish(tab)
  expect tab.is_visible("A clean sweep: all 3 barriers found") == not is_careless
  expect tab.is_visible("You found all 3 barriers, with 1 false alarm") == is_careless
}

test "a debrief with nothing to list says so" {
  tab = begin("Warm-up", 1)
  finish(tab)
  expect tab.is_visible("This form had no barriers") and tab.is_visible("You filed no findings.")
  expect download(tab).ends_with("Findings\nNone\n\nPlanted barriers\nNone\n")
}

test "a barrier that's reported with the wrong defect is still shown as missed" {
  set_time_limit(120s)
  tab = mixed_audit()
  expect tab.texts(css("article .badge")) == ["Missed", "Found", "Missed"]
  expect tab.texts(css(".pin.found")) == ["2"]
  expect tab.texts(css(".marks .success")) == ["Credited"]
}

// This reports all 27 lines, with a lift out of the trap that ends at the 25th.
fn long_debrief() -> BrowserTab {
  down = Command.perform(:move(:line, :forward))
  var commands = List.filled(24, down) + [Command.perform(:lift), down]
  for step in 0..=26 { commands.push(:report(step, :vague_link, "")) }
  commands.push(:finish)
  open_saved(journal_of(:full_audit, 1, commands))
}

// Reads the table of findings from this page to its last.
fn marked_rows(tab: BrowserTab) -> List<Text> {
  var rows = tab.texts(css(".marks tbody tr"))
  while tab.is_enabled("Next page") {
    tab.click("Next page")
    rows += tab.texts(css(".marks tbody tr"))
  }

  rows
}

test "every finding of a long list can be reached in the debrief" {
  set_time_limit(120s)
  tab = long_debrief()
  expect tab.texts(css(".stats dd")) == ["1 of 6", "26", "27", "Not sent"]
  rows = marked_rows(tab)
  expect rows.size == 27 and rows[2] == "Read the expenses policy Vague link Credited"
  expect rows[26] == "Send claim Vague link No barrier here"
}

test "the choice of rows per page stays once all the findings fit on one" {
  set_time_limit(120s)
  tab = long_debrief()
  tab.type("Rows per page", "50")
  expect tab.count(css(".marks tbody tr")) == 27
  expect tab.is_visible("Rows per page")
}

test "after each choice of rows per page, the focus stays and every finding can be reached" {
  set_time_limit(120s)
  tab = long_debrief()
  for size in [10, 25, 50, 100, 10] {
    tab.focus("Rows per page")
    tab.type("Rows per page", "{size}")
    expect tab.count(css(".marks select:focus")) == 1
    tab.click("Page 1")
    expect tab.count(css(".marks tbody tr")) == min(size, 27) and marked_rows(tab).size == 27
  }
}

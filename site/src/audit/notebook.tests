import test_tabs { css }
import ../tester { begin, choose, file, finish, heard, press, report, type_keys }

with test_tabs

test "a full audit has each defect to listen for, once, and a warm-up has no such list" {
  audit = begin("Full audit", 42)
  expect audit.is_visible("Listen for")
  expect audit.texts(css(".notebook dt"))
    == ["Missing label", "Silent error", "Focus trap", "Vague link", "Fake heading"]

  warm_up = begin("Warm-up", 1)
  expect not warm_up.is_visible("Listen for") and warm_up.count(css(".notebook dt")) == 0
}

test "a finding is filed by keyboard, and shows only what was heard" {
  tab = begin("First audit", 6)
  press(tab, "f f r space tab h m enter")
  expect tab.texts(css(".notebook li"))
    == ["Missing label Unnamed edit, under Your details (step 3) edit, blank, required hm"]
  expect tab.is_visible("Your findings (1)") and tab.is_focused(css("#reader"))
  expect heard(tab) == "edit, blank, required" and tab.count(css("#draft")) == 0
}

test "a report needs a defect, and one that's abandoned leaves nothing behind" {
  tab = begin("First audit", 6)
  press(tab, "r")
  tab.click("File the finding")
  choose(tab, "Focus trap")
  tab.type("Note (optional)", "half a thought")
  press(tab, "escape r")
  expect tab.value("Note (optional)") == "" and tab.count(css("dialog :checked")) == 0
  tab.click("Cancel")
  expect tab.is_visible("Your findings (0)")
}

test "a finding can't be filed twice, until it's withdrawn" {
  tab = begin("First audit", 6)
  report(tab, "Vague link")
  report(tab, "Focus trap")
  press(tab, "r")
  expect tab.texts(css("dialog :disabled + span strong")) == ["Focus trap", "Vague link"]
  press(tab, "escape")
  tab.click("Withdraw finding 1, Vague link")
  report(tab, "Vague link")
  expect tab.texts(css(".notebook li strong")) == ["Focus trap", "Vague link"]
}

test "the finding that's withdrawn is the one that was asked for" {
  tab = begin("First audit", 6)
  for defect in ["Vague link", "Focus trap", "Silent error"] { report(tab, defect) }
  tab.click("Withdraw finding 2, Focus trap")
  expect tab.texts(css(".notebook li strong")) == ["Vague link", "Silent error"]
  tab.reload()
  expect tab.texts(css(".notebook li strong")) == ["Vague link", "Silent error"]
}

test "a double click withdraws one finding" {
  tab = begin("First audit", 6)
  report(tab, "Vague link")
  report(tab, "Focus trap")
  tab.double_click("Withdraw finding 1, Vague link")
  expect tab.texts(css(".notebook li strong")) == ["Focus trap"]
}

test "an earlier line can be reported from the transcript" {
  tab = begin("First audit", 6)
  press(tab, "f f f")
  tab.click("Report line 3")
  expect tab.texts(css("dialog .quote")) == ["edit, blank, required"]
  file(tab, "Missing label")
  finish(tab)
  expect tab.is_visible("You found 1 of 3 barriers")
}

test "a line is reported by its own number once the oldest are no longer drawn" {
  set_time_limit(120s)
  tab = begin("First audit", 6)
  for _ in 0..100 { press(tab, "s") }
  press(tab, "f f f")
  expect tab.count(css(".line")) == 100
  tab.click("Report line 103")
  file(tab, "Missing label")
  finish(tab)
  expect tab.is_visible("You found 1 of 3 barriers")
}

test "a report that's begun while typing is about that field" {
  tab = begin("First audit", 6)
  press(tab, "h h f enter 4")
  tab.click("Report a barrier")
  file(tab, "Silent error")
  expect tab.texts(css(".notebook .heard")) == ["Date of expense, edit, 4, required"]
  finish(tab)
  expect tab.is_visible("You found 1 of 3 barriers")
}

test "two fields that sound the same are reported apart, and each earns its credit" {
  set_time_limit(120s)
  tab = begin("Full audit", 2)
  press(tab, "f")
  report(tab, "Missing label")
  press(tab, "h f")
  tab.click("Report line 2")
  expect tab.texts(css("dialog :disabled + span strong")) == ["Missing label"]
  tab.click("Cancel")
  report(tab, "Missing label")
  expect tab.texts(css(".notebook .heard")) == ["edit, blank, required", "edit, blank, required"]
  finish(tab)
  expect tab.is_visible("You found 2 of 6 barriers")
}

test "a stray click beside the report doesn't throw its note away" {
  set_time_limit(120s)
  tab = begin("First audit", 6)
  press(tab, "f f r")
  choose(tab, "Missing label")
  tab.type("Note (optional)", "only says edit")
  tab.point_at(css("dialog"), -50.0, 50.0)
  tab.pointer_down()
  tab.pointer_up()
  expect tab.is_visible("File the finding")
  tab.click("File the finding")
  expect tab.texts(css(".notebook li")) == [
    "Missing label Unnamed edit, under Your details (step 3) edit, blank, required only says edit",
  ]
}

test "an answer keeps its first 40 letters, and a finding's note its first 200" {
  set_time_limit(120s)
  letters = "abcdefghijklmnopqrstuvwxyz".repeat(8)
  tab = begin("Warm-up", 1)
  press(tab, "f enter")
  type_keys(tab, letters.first_bytes(45))
  press(tab, "enter")
  expect heard(tab) == "Full name, edit, {letters.first_bytes(40)}, required"

  press(tab, "r space tab")
  type_keys(tab, letters.first_bytes(205))
  press(tab, "enter")
  expect tab.texts(css(".notebook li strong")) == ["Missing label"]
  expect tab.texts(css(".notebook li p")).last() == letters.first_bytes(200)
}

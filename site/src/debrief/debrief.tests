import test_tabs { css, wait }
import ../tester { begin, fill, fill_claim, finish, press, report }

with test_tabs

test "the debrief says what became of the claim" {
  (date, outcome) = each(
    ("04/01/2027", "Sent correctly"),
    ("01/04/2027", "Sent with the wrong date"),
    ("4 January", "Not sent"),
  )
  tab = begin("First audit", 3)
  fill_claim(tab, date)
  press(tab, "enter")
  finish(tab)
  expect tab.texts(css(".outcome")) == [outcome]
}

test "a claim that's changed counts as it was last sent" {
  set_time_limit(120s)
  (last_key, outcome) = each(("enter", "Sent correctly"), ("s", "Sent with the wrong date"))
  tab = begin("First audit", 3)
  fill_claim(tab, "01/04/2027")
  press(tab, "enter h h h f")
  fill(tab, "04/01/2027")
  press(tab, "shift+h shift+h shift+f {last_key}")
  finish(tab)
  expect tab.texts(css(".outcome")) == [outcome]
}

test "the form is uncovered as it was left, with the error that was never heard" {
  tab = begin("First audit", 3)
  press(tab, "h h f enter 4 tab down")
  expect tab.count(css(".form")) == 0
  finish(tab)
  expect tab.texts(css(".invalid .label")) == ["Date of expense *"]
  expect tab.texts(css(".invalid .answer")) == ["4"]
  expect tab.texts(css(".invalid .error")) == ["Write it like 31/01/2027"]
  expect tab.texts(css("[data-part=category] .answer")) == ["Meals"]
  expect tab.texts(css("[data-part=amount] .label")) == ["Amount *"]
  expect tab.texts(css(".words .on")) == ["Pay with my salary", "Pounds", "Updates by email"]
  expect tab.count(css(".words .part")) == 27
}

test "each barrier is explained, pinned, and marked as found or missed" {
  tab = begin("First audit", 6)
  press(tab, "f f f tab")
  report(tab, "Focus trap")
  finish(tab)
  expect tab.texts(css("article h3")) == [
    "Missing label: Staff number",
    "Focus trap: Payment switch",
    "Silent error: Date of expense",
  ]
  expect tab.texts(css("article .badge")) == ["Missed", "Found", "Missed"]
  expect tab.texts(css("article .quote")) == [
    "edit, blank, required",
    "Staff number, edit, blank, required",
    "Date of expense, edit, blank, required",
    "Date of expense, edit, blank, required, invalid entry: Write it like 31/01/2027",
  ]
  expect tab.texts(css(".pin")) == ["1", "2", "3"] and tab.texts(css(".pin.found")) == ["2"]
  expect tab.attribute(css(".pin.found"), "transform") == "translate(19 321)"
  expect tab.texts(css(".visit")) == [
    "Show step 3, your first visit",
    "Show step 4, your first visit",
    "Your route never touched it.",
  ]

  tab.click("Show step 3, your first visit")
  expect tab.texts(css(".replay .quote")) == ["edit, blank, required"]
}

test "jumping to the last step during a replay ends it" {
  tab = begin("First audit", 6)
  press(tab, "f f f")
  finish(tab)
  tab.click("Replay")
  tab.click("Show step 4, your first visit")
  wait(2s)
  expect tab.texts(css(".position")) == ["4 of 4"] and tab.is_enabled("Replay")
}

test "pausing just after a jump to the last step stays there" {
  tab = begin("First audit", 6)
  press(tab, "f f f")
  finish(tab)
  tab.click("Replay")
  tab.click("Show step 4, your first visit")
  tab.click("Pause")
  expect tab.texts(css(".position")) == ["4 of 4"]
}

test "a vague link is drawn with the words that it really had" {
  tab = begin("Full audit", 2)
  finish(tab)
  expect tab.texts(css(".words .underlined")) == ["Read the expenses policy", "Click here"]
}

import test_tabs { css }
import ../tester { begin, heard, press }

with test_tabs

test "the keypad does what its keys do, and hands the focus back" {
  tab = begin("Warm-up", 1)
  tab.click("Previous link")
  tab.press("enter")
  expect heard(tab) == "Get help with a lost receipt, link, visited"
}

test "each of the keypad's buttons makes its own move" {
  set_time_limit(120s)
  tab = begin("Warm-up", 1)

  // Each is pressed at least once where no other button would lead to the same part.
  for (button, name) in [
    ("Next field", "Full name"),
    ("Previous field", "Send claim"),
    ("Previous link", "Get help with a lost receipt"),
    ("Previous heading", "Proof of purchase"),
    ("Next link", "Get help with a lost receipt"),
    ("Next link", "Read the expenses policy"),
    ("Previous line", "Claim for one expense at a time"),
    ("Next heading", "Your details"),
    ("Previous heading", "New expense claim"),
    ("Next line", "Claim for one expense at a time"),
  ] {
    tab.click(button)
    expect tab.texts(css(".piece.name")) == [name]
  }

  // Only Tab stops at both a link and a field, and only Activate visits a link.
  for (button, said) in [
    ("Next tab stop", "Read the expenses policy, link"),
    ("Next tab stop", "Full name, edit, blank, required"),
    ("Previous tab stop", "Read the expenses policy, link"),
    ("Say it again", "Read the expenses policy, link"),
    ("Activate", "Read the expenses policy, link, visited"),
    ("Previous tab stop", "Send claim, button"),
  ] {
    tab.click(button)
    expect heard(tab) == said
  }

  expect tab.count(css(".line")) == 16
  tab.click("Report a barrier")
  expect tab.texts(css("dialog .quote")) == ["Send claim, button"]
}

test "a click on the keypad keeps half-typed text in its own field" {
  tab = begin("Warm-up", 1)
  press(tab, "f f enter 2 0")
  tab.click("Previous field")
  staff_line = "Staff number, edit, 20, required, invalid entry: Use exactly five digits"
  expect heard(tab) == "{staff_line}\nFull name, edit, blank, required"
  press(tab, "f")
  expect heard(tab) == staff_line
}

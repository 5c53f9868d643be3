import test_tabs { css, open_tab }
import ./tester { begin, fill, fill_claim, finish, heard, hold, press, report }

with test_tabs

test "the briefing's example loses its name with its label" {
  tab = open_tab("/")
  expect heard(tab) == "Postcode, edit, blank, required"
  expect tab.texts(css(".piece")) == ["Postcode", "edit", "blank, required"]
  tab.click("The label is tied to its field")
  expect tab.texts(css(".piece")) == ["edit", "blank, required"]
}

test "the briefing says how hints are reached" {
  tab = open_tab("/")
  expect tab.texts(css(".about-hints")) == [
    "A field's hint is a line of its own, and only the arrows reach it. That isn't a barrier here.",
  ]
}

test "the briefing explains both modes and the list" {
  tab = open_tab("/")
  expect tab.texts(css(".guide dt")) == ["Browse mode", "Focus mode", "The elements list"]
  expect tab.texts(css(".guide kbd")) == ["H", "F", "K", "Tab", "Enter", "Enter", "L", "Enter"]
}

test "an exercise doesn't start without a good form number" {
  tab = open_tab("/")
  tab.type("Form number", each("", "0", "10000", "seven"))
  tab.click("Start the exercise")
  expect tab.count(css("#reader")) == 0
}

test "the keys move through the form, and the transcript keeps what was said" {
  tab = begin("Warm-up", 12)
  expect tab.is_visible("Warm-up, form 12") and tab.is_focused(css("#reader"))
  press(tab, "down k h f tab shift+tab enter shift+h shift+k up shift+f s")
  expect tab.texts(css(".line")) == [
    "New expense claim, heading level 1",
    "Claim for one expense at a time, text",
    "Read the expenses policy, link",
    "Your details, heading level 2",
    "Full name, edit, blank, required",
    "Staff number, edit, blank, required",
    "Full name, edit, blank, required",
    "Your details, heading level 2",
    "Read the expenses policy, link",
    "Claim for one expense at a time, text",
    "Send claim, button",
  ]
  expect heard(tab) == "Send claim, button"
}

test "the keypad does what its keys do, and hands the focus back" {
  tab = begin("Warm-up", 1)
  tab.click("Previous link")
  tab.press("enter")
  expect heard(tab) == "Get help with a lost receipt, link, visited"
}

test "each of the keypad's buttons makes its own move" {
  set_time_limit(120s)
  tab = begin("Warm-up", 1)

  // Each is pressed at least once where no other button would lead to the same part.
  for (button, name) in [
    ("Next field", "Full name"),
    ("Previous field", "Send claim"),
    ("Previous link", "Get help with a lost receipt"),
    ("Previous heading", "Proof of purchase"),
    ("Next link", "Get help with a lost receipt"),
    ("Next link", "Read the expenses policy"),
    ("Previous line", "Claim for one expense at a time"),
    ("Next heading", "Your details"),
    ("Previous heading", "New expense claim"),
    ("Next line", "Claim for one expense at a time"),
  ] {
    tab.click(button)
    expect tab.texts(css(".piece.name")) == [name]
  }

  // Only Tab stops at both a link and a field, and only Activate visits a link.
  for (button, said) in [
    ("Next tab stop", "Read the expenses policy, link"),
    ("Next tab stop", "Full name, edit, blank, required"),
    ("Previous tab stop", "Read the expenses policy, link"),
    ("Say it again", "Read the expenses policy, link"),
    ("Activate", "Read the expenses policy, link, visited"),
    ("Previous tab stop", "Send claim, button"),
  ] {
    tab.click(button)
    expect heard(tab) == said
  }

  expect tab.count(css(".line")) == 16
  tab.click("Report a barrier")
  expect tab.texts(css("dialog .quote")) == ["Send claim, button"]
}

test "the browser keeps its own shortcuts" {
  tab = begin("Warm-up", 1)
  press(tab, "ctrl+f alt+h")
  expect tab.count(css(".line")) == 0
}

test "a held Space ticks a box once" {
  tab = begin("Warm-up", 1)
  press(tab, "up up")
  hold(tab, "space", repeats: 1)
  expect heard(tab) == "This expense was for work, checkbox, checked, required"
}

test "while typing, letters are text, and Tab keeps them and moves on" {
  tab = begin("Warm-up", 1)
  press(tab, "f enter h space k f tab")
  expect tab.texts(css(".line")).last() == "Full name, edit, h kf, required"
  expect heard(tab) == "Staff number, edit, blank, required"
  press(tab, "shift+tab end backspace s enter")
  expect heard(tab) == "Full name, edit, h ks, required"
}

test "a click on the keypad keeps half-typed text in its own field" {
  tab = begin("Warm-up", 1)
  press(tab, "f f enter 2 0")
  tab.click("Previous field")
  staff_line = "Staff number, edit, 20, required, invalid entry: Use exactly five digits"
  expect heard(tab) == "{staff_line}\nFull name, edit, blank, required"
  press(tab, "f")
  expect heard(tab) == staff_line
}

test "a silent error holds the claim up until it's mended, and no hidden clue is on the page" {
  tab = begin("First audit", 3)
  fill_claim(tab, "4 January 2027")
  press(tab, "enter")
  expect heard(tab) == "Send claim, button"
  expect not tab.has_text(css(".task"), "The claim is sent.")
  for clue in ["Amount", "Write it like", "invalid"] { expect not tab.screen().contains(clue) }

  press(tab, "h h h f")
  fill(tab, "4/1/2027")
  press(tab, "shift+h shift+h shift+f enter")
  expect heard(tab) == "Your claim has been sent, alert"
  expect tab.has_text(css(".task"), "The claim is sent.")
}

test "with no barriers, the same mistake is announced" {
  tab = begin("Warm-up", 3)
  fill_claim(tab, "4 January 2027")
  press(tab, "enter")
  expect heard(tab)
    == "Date of expense, edit, 4 January 2027, required, invalid entry: Write it like 31/01/2027"
  expect tab.screen().contains("Amount")
}

test "every screen fits a narrow window, with the way out in view" {
  set_time_limit(120s)
  tab = open_tab("/")
  tab.resize(each(320, 768), 640)
  expect not tab.overflows_horizontally(css("html"))
  tab.click("Start the exercise")
  press(tab, "f")
  fill(tab, "W".repeat(40))
  report(tab, "Silent error")
  tab.click("Say it again")
  expect not tab.overflows_horizontally(css("html"))
  expect 0.0 <= tab.bounding_box("Way out").y < 60.0
  finish(tab)
  expect not tab.overflows_horizontally(css("html"))
}

test "random use doesn't break the page" {
  set_time_limit(120s)
  begin("Full audit", 2).run_random_steps(80)
}

test "the tester is shown the papers, and what this level may hide" {
  tab = begin("First audit", 3)
  expect tab.texts(css(".paper span, .paper strong"))
    == ["Robin Okafor", "Staff no. LF-20417", "York to Durham, return", "4 January 2027", "£48.60"]
  expect tab.texts(css(".notebook dt")) == ["Missing label", "Silent error", "Focus trap"]
}

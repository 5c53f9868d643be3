import test_tabs { css, open_tab }
import ./tester { begin, heard, press }

with test_tabs

test "the briefing's example loses its name with its label" {
  tab = open_tab("/")
  expect heard(tab) == "Postcode, edit, blank, required"
  expect tab.texts(css(".piece")) == ["Postcode", "edit", "blank, required"]
  tab.click("The label is tied to its field")
  expect tab.texts(css(".piece")) == ["edit", "blank, required"]
}

test "an exercise doesn't start without a good form number" {
  tab = open_tab("/")
  tab.type("Form number", each("", "0", "10000", "seven"))
  tab.click("Start the exercise")
  expect tab.count(css("#reader")) == 0
}

test "the keys move through the form, and the transcript keeps what was said" {
  tab = begin("Warm-up", 12)
  expect tab.is_visible("Warm-up, form 12") and tab.is_focused(css("#reader"))
  press(tab, "down k h f tab shift+tab shift+h shift+k up shift+f s")
  expect tab.texts(css(".line")) == [
    "New expense claim, heading level 1",
    "Claim for one expense at a time, text",
    "Read the expenses policy, link",
    "Your details, heading level 2",
    "Full name, edit, blank, required",
    "Staff number, edit, blank, required",
    "Full name, edit, blank, required",
    "Your details, heading level 2",
    "Read the expenses policy, link",
    "Claim for one expense at a time, text",
    "Send claim, button",
  ]
  expect heard(tab) == "Send claim, button"
}

test "the keypad does what its keys do, and hands the focus back" {
  tab = begin("Warm-up", 1)
  tab.click("Previous link")
  tab.press("enter")
  expect heard(tab) == "Get help with a lost receipt, link, visited"
}

test "the browser keeps its own shortcuts" {
  tab = begin("Warm-up", 1)
  press(tab, "ctrl+f alt+h")
  expect tab.count(css(".line")) == 0
}

test "a held Space ticks a box once" {
  tab = begin("Warm-up", 1)
  press(tab, "up up")
  tab.key_down("space")
  tab.key_repeat("space")
  tab.key_up("space")
  expect heard(tab) == "This expense was for work, checkbox, checked, required"
}

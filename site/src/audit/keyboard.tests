// What the reader's keys do in browse mode.
import test_tabs { css }
import ../tester { begin, heard, press }

with test_tabs

test "the keys move through the form, and the transcript keeps what was said" {
  tab = begin("Warm-up", 12)
  expect tab.is_visible("Warm-up, form 12") and tab.is_focused(css("#reader"))
  press(tab, "down k h f tab shift+tab enter shift+h shift+k up shift+f s")
  expect tab.texts(css(".line")) == [
    "New expense claim, heading level 1",
    "Claim for one expense at a time, text",
    "Read the expenses policy, link",
    "Your details, heading level 2",
    "Full name, edit, blank, required",
    "Staff number, edit, blank, required",
    "Full name, edit, blank, required",
    "Your details, heading level 2",
    "Read the expenses policy, link",
    "Claim for one expense at a time, text",
    "Send claim, button",
  ]
  expect heard(tab) == "Send claim, button"
}

test "the browser keeps its own shortcuts" {
  tab = begin("Warm-up", 1)
  press(tab, "ctrl+f alt+h")
  expect tab.count(css(".line")) == 0
}

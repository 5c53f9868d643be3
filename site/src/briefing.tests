import test_tabs { css, open_tab }
import ./tester { heard }

with test_tabs

test "the briefing's example loses its name with its label" {
  tab = open_tab("/")
  expect heard(tab) == "Postcode, edit, blank, required"
  expect tab.texts(css(".piece")) == ["Postcode", "edit", "blank, required"]
  tab.click("The label is tied to its field")
  expect tab.texts(css(".piece")) == ["edit", "blank, required"]
}

test "the briefing says how hints are reached" {
  tab = open_tab("/")
  expect tab.texts(css(".about-hints")) == [
    "A field's hint is a line of its own, and only the arrows reach it. That isn't a barrier here.",
  ]
}

test "the briefing explains both modes and the list" {
  tab = open_tab("/")
  expect tab.texts(css(".guide dt")) == ["Browse mode", "Focus mode", "The elements list"]
  expect tab.texts(css(".guide kbd")) == ["H", "F", "K", "Tab", "Enter", "Enter", "L", "Enter"]
}

test "an exercise doesn't start without a good form number" {
  tab = open_tab("/")
  tab.type("Form number", each("", "0", "10000", "seven"))
  tab.click("Start the exercise")
  expect tab.count(css("#reader")) == 0
}

import test_tabs { BrowserTab, css }
import ../tester { begin, download, fill, finish, heard, press, report, type_answer }

with test_tabs

const never_set_off = "You never set it off. It takes a bad answer, or Send with the field blank."

// Finishes First audit 3, and reads what its card and its download say of the silent error.
fn expect_silent_error(tab: BrowserTab, outcome: Str, note: Str) {
  finish(tab)
  expect tab.texts(css("article:has(.trigger) :is(h3, .badge, .trigger)"))
    == ["Silent error: Date of expense", outcome, note]
  expect download(tab).ends_with("""
    Planted barriers
    - Silent error: Date of expense ({outcome})
      {note}
    - Missing label: Amount (Missed)
    - Focus trap: Updates switch (Missed)

    """)
}

test "a bad answer sets a silent error off" {
  tab = begin("First audit", 3)
  press(tab, "f f f f f")
  type_answer(tab, "4 January 2027")
  press(tab, "tab")
  expect heard(tab) == "Category, combo box, nothing selected, required"
  expect_silent_error(tab, "Missed", "You set it off at step 7.")
}

test "Send sets a silent error off in a blank field that was never visited" {
  tab = begin("First audit", 3)
  press(tab, "shift+f enter")
  expect_silent_error(tab, "Missed", "You set it off at step 3.")
}

test "a silent error counts from the first time that it showed, even if it was mended" {
  set_time_limit(120s)
  tab = begin("First audit", 3)
  press(tab, "h h f")
  for answer in ["4/1/2027", "x", "y", "4/1/2027"] { fill(tab, answer) }
  expect_silent_error(tab, "Missed", "You set it off at step 6.")
}

test "a good answer doesn't set a silent error off, and nor does another field's error" {
  set_time_limit(120s)
  tab = begin("First audit", 3)
  press(tab, "h h f")
  fill(tab, "4/1/2027")
  press(tab, "h h h shift+f enter")
  expect heard(tab).ends_with("invalid entry: Tell us who you are")
  expect_silent_error(tab, "Missed", never_set_off)
}

test "a guess at a silent error is credited, and shown to be a guess" {
  tab = begin("First audit", 3)
  press(tab, "f f f f f")
  report(tab, "Silent error")
  expect_silent_error(tab, "Found", never_set_off)
  expect tab.texts(css(".marks tbody tr")) == ["Date of expense Silent error Credited"]
  expect tab.texts(css(".stats dd")) == ["1 of 3", "0", "6", "Not sent"]
}

test "a silent error's lesson cites Error Identification, and says that a message is drawn" {
  tab = begin("First audit", 3)
  finish(tab)
  card = css("article:has(.trigger)")
  expect tab.has_text(card, "3.3.1 Error Identification")
  expect tab.has_text(card, "The field turns red and a message is drawn")
}

test "each barrier is explained, pinned, and marked as found or missed" {
  tab = begin("First audit", 6)
  press(tab, "f f f tab")
  report(tab, "Focus trap")
  finish(tab)
  expect tab.texts(css("article h3")) == [
    "Missing label: Staff number",
    "Focus trap: Payment switch",
    "Silent error: Date of expense",
  ]
  expect tab.texts(css("article .badge")) == ["Missed", "Found", "Missed"]
  expect tab.texts(css("article .quote")) == [
    "edit, blank, required",
    "Staff number, edit, blank, required",
    "Date of expense, edit, blank, required",
    "Date of expense, edit, blank, required, invalid entry: Write it like 31/01/2027",
  ]
  expect tab.texts(css(".pin")) == ["1", "2", "3"] and tab.texts(css(".pin.found")) == ["2"]
  expect tab.attribute(css(".pin.found"), "transform") == "translate(19 321)"
  expect tab.texts(css(".visit")) == [
    "Show step 3, your first visit",
    "Show step 4, your first visit",
    "Your route never touched it.",
  ]

  tab.click("Show step 3, your first visit")
  expect tab.texts(css(".replay .quote")) == ["edit, blank, required"]
}

test "a fake heading and a vague link each have a card, and the download has the form's number" {
  set_time_limit(120s)
  tab = begin("Full audit", 42)
  press(tab, "k k")
  report(tab, "Vague link")
  press(tab, "shift+h shift+h down down down down down down")
  report(tab, "Fake heading")
  finish(tab)
  expect tab.texts(css("article.found :is(h3, .badge, .quote, small, .visit)")) == [
    "Fake heading: The expense",
    "Found",
    "The expense, text",
    "The expense, heading level 2",
    "WCAG 1.3.1 Info and Relationships",
    "Show step 11, your first visit",
    "Vague link: Get help with a lost receipt",
    "Found",
    "Click here, link",
    "Get help with a lost receipt, link",
    "WCAG 2.4.4 Link Purpose",
    "Show step 3, your first visit",
  ]
  tab.click("Download the report")
  expect tab.downloads().map(saved => saved.name) == ["findings-42.txt"]
}

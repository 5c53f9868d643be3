import test_tabs { BrowserTab, css, role }
import ../tester {
  announcement_count, begin, choose, finish, heard, hold, lift, mode, press, report, saved_journal,
  type_keys,
}
import ./voice { FakeVoice, Voice, spoken }

with test_tabs, Voice = FakeVoice {}

fn rows(tab: BrowserTab) -> List<Text> { tab.texts(role(:option)) }

// Returns the chosen sublist, and then the chosen row.
fn chosen(tab: BrowserTab) -> List<Text> { tab.texts(css("dialog [aria-selected=true]")) }

test "the list has the reader's lines, and a vague link can be reported from where it leads" {
  set_time_limit(120s)
  tab = begin("Full audit", 42)
  press(tab, "l")
  expect rows(tab) == [
    "New expense claim, heading level 1",
    "Your details, heading level 2",
    "Proof of purchase, heading level 2",
    "Check and send, heading level 2",
  ]
  press(tab, "right right")
  expect rows(tab)[1] == "edit, blank, required"
    and rows(tab)[10] == "button, no file chosen, required"
  for clue in ["Staff number", "Attach receipt"] { expect not tab.screen().contains(clue) }
  press(tab, "left")
  expect rows(tab) == ["Read the expenses policy, link", "Click here, link"]
  expect not tab.screen().contains("lost receipt")

  press(tab, "down enter")
  report(tab, "Vague link")
  finish(tab)
  expect tab.texts(css(".marks .success")) == ["Credited"]
  expect tab.texts(css(".stats dd")) == ["1 of 6", "0", "2", "Not sent"]
  expect tab.count(css(".legs .leg")) == 1 and tab.count(css(".legs .by_list")) == 1
  expect tab.texts(css("li:has(.by_list)")) == ["By list"]
}

test "a row has its field's error, unless that's silent" {
  set_time_limit(120s)
  tab = begin("First audit", 6)
  press(tab, "shift+f enter")
  type_keys(tab, "Robin")
  press(tab, "escape")
  choose(tab, "Carry on")
  press(tab, "l right right")
  fields = rows(tab)
  expect fields.size == 16 and fields[0] == "Full name, edit, Robin, required"
  expect fields[1] == "edit, blank, required, invalid entry: Use exactly five digits"
  expect fields[4] == "Date of expense, edit, blank, required"
}

test "the arrows stop at the ends, each new row is spoken, and looking changes nothing" {
  set_time_limit(120s)
  title = "New expense claim, heading level 1"
  details = "Your details, heading level 2"
  (policy, help) = ("Read the expenses policy, link", "Get help with a lost receipt, link")
  (name, staff) = ("Full name, edit, blank, required", "Staff number, edit, blank, required")
  tab = begin("Warm-up", 1)
  press(tab, "k")
  tab.click("Speak aloud")
  saved = saved_journal(tab)
  for (keys, sublist, line) in [
    ("l", "Headings", title),
    ("up", "Headings", title),
    ("down left", "Headings", details),
    ("right", "Links", policy),
    ("down down", "Links", help),
    ("right", "Fields", name),
    ("down right h r s space", "Fields", staff),
    ("left", "Links", policy),
    ("escape l", "Headings", title),
  ] {
    press(tab, keys)
    expect chosen(tab) == [sublist, line]
  }

  press(tab, "escape")
  expect spoken() == [policy, title, details, policy, help, name, staff, policy, title]
  expect tab.count(css("dialog")) == 0 and tab.is_focused(css("#reader"))
  expect heard(tab) == policy and saved is not none and saved_journal(tab) == saved
}

test "Home and End choose the first and last row, and Page Up and Page Down move by ten" {
  tab = begin("Warm-up", 1)
  for (keys, sublist, line) in [
    ("l end", "Headings", "Check and send, heading level 2"),
    ("home", "Headings", "New expense claim, heading level 1"),
    ("right right pagedown", "Fields", "Attach receipt, button, no file chosen, required"),
    ("pageup", "Fields", "Full name, edit, blank, required"),
  ] {
    press(tab, keys)
    expect chosen(tab) == [sublist, line]
  }

  press(tab, "end enter")
  expect heard(tab) == "Send claim, button" and tab.count(css(".line")) == 1
}

test "two rows that sound the same are each spoken" {
  tab = begin("Full audit", 16)
  tab.click("Speak aloud")
  press(tab, "f l right right down")
  expect spoken()[4..] == ["edit, blank, required", "edit, blank, required"]
}

test "the list is no way out of a trap" {
  set_time_limit(120s)
  tab = begin("First audit", 6)
  press(tab, "l right right")
  outside = rows(tab)
  press(tab, "escape f f f l right right")
  expect rows(tab) == outside
  tab.click(role(:option, "Send claim, button"))
  expect heard(tab) == "Pay with my salary, toggle button, pressed"
  press(tab, "l right right down down down enter")
  expect heard(tab) == "Pay by bank transfer, toggle button, not pressed"
  press(tab, "l escape")
  expect tab.count(css("dialog")) == 0
  lift(tab)
  expect heard(tab) == "The expense, heading level 2"
  finish(tab)
  expect announcement_count(tab) == "7"
}

test "the keypad opens the list in focus mode, and a row leads to a field in browse mode" {
  set_time_limit(120s)
  staff_error = "Staff number, edit, l, required, invalid entry: Use exactly five digits"
  tab = begin("Warm-up", 1)
  tab.click("Speak aloud")
  press(tab, "f f s enter l")
  before = spoken().size
  tab.double_click("Elements list")
  expect spoken()[before..] == [staff_error, "New expense claim, heading level 1", "Browse mode"]
  tab.click(role(:tab, "Fields"))
  expect rows(tab)[1] == staff_error
  press(tab, "enter")
  expect heard(tab) == "Full name, edit, blank, required" and mode(tab) == "Browse mode"
  tab.reload()
  expect heard(tab) == "Full name, edit, blank, required" and tab.count(css(".line")) == 5
}

test "Close goes nowhere, and a held Enter goes to a row just once" {
  set_time_limit(120s)
  tab = begin("Warm-up", 1)
  press(tab, "l right tab")
  tab.press_in("Close", "enter")
  expect tab.count(css("dialog, .line")) == 0
  tab.focus("Elements list")
  for keys in ["right", "s"] {
    hold(tab, "enter")
    press(tab, keys)
  }

  expect heard(tab) == "Read the expenses policy, link" and tab.count(css(".line")) == 2
}

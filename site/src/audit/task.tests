// The papers, and making the claim from them.
import test_tabs { css }
import ../tester { begin, fill, fill_claim, finish, heard, press, type_keys }

with test_tabs

test "the tester is shown the papers, and what this level may hide" {
  tab = begin("First audit", 3)
  expect tab.texts(css(".paper span, .paper strong"))
    == ["Robin Okafor", "Staff no. LF-20417", "York to Durham, return", "4 January 2027", "£48.60"]
  expect tab.texts(css(".notebook dt")) == ["Missing label", "Silent error", "Focus trap"]
}

test "a silent error holds the claim up until it's mended, and no hidden clue is on the page" {
  tab = begin("First audit", 3)
  fill_claim(tab, "4 January 2027")
  press(tab, "enter")
  expect heard(tab) == "Send claim, button"
  expect not tab.has_text(css(".task"), "The claim is sent.")
  for clue in ["Amount", "Write it like", "invalid"] { expect not tab.screen().contains(clue) }

  press(tab, "h h h f")
  fill(tab, "4/1/2027")
  press(tab, "shift+h shift+h shift+f enter")
  expect heard(tab) == "Your claim has been sent, alert"
  expect tab.has_text(css(".task"), "The claim is sent.")
}

test "with no barriers, the same mistake is announced" {
  tab = begin("Warm-up", 3)
  fill_claim(tab, "4 January 2027")
  press(tab, "enter")
  expect heard(tab)
    == "Date of expense, edit, 4 January 2027, required, invalid entry: Write it like 31/01/2027"
  expect tab.screen().contains("Amount")
}

test "the whole claim can be made by Tab and typing" {
  set_time_limit(120s)
  tab = begin("Warm-up", 1)
  for (keys, answer) in [
    ("tab tab", "Robin Okafor"), ("tab", "20417"), ("tab tab tab", "4/1/2027"), ("tab", "t"),
    ("tab", "48.60"),
  ] {
    press(tab, keys)
    type_keys(tab, answer)
  }

  press(tab, "tab tab tab tab enter tab tab tab tab tab space tab enter")
  expect heard(tab) == "Your claim has been sent, alert"
  finish(tab)
  expect tab.texts(css(".stats dd"))[2..] == ["27", "Sent correctly"]
}

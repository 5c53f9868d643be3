import test_tabs { css }
import ../tester { begin, fill_claim, finish, press }

with test_tabs

test "the debrief says what became of the claim" {
  (date, outcome) = each(
    ("04/01/2027", "Sent correctly"),
    ("01/04/2027", "Sent with the wrong date"),
    ("4 January", "Not sent"),
  )
  tab = begin("First audit", 3)
  fill_claim(tab, date)
  press(tab, "enter")
  finish(tab)
  expect tab.texts(css(".outcome")) == [outcome]
}

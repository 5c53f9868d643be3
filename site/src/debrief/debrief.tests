import test_tabs { css }
import ../tester { begin, fill_claim, finish, press }

with test_tabs

test "the debrief says what became of the claim" {
  (date, outcome) = each(
    ("04/01/2027", "Sent correctly"),
    ("01/04/2027", "Sent with the wrong date"),
    ("4 January", "Not sent"),
  )
  tab = begin("First audit", 3)
  fill_claim(tab, date)
  press(tab, "enter")
  finish(tab)
  expect tab.texts(css(".outcome")) == [outcome]
}

test "the form is uncovered as it was left, with the error that was never heard" {
  tab = begin("First audit", 3)
  press(tab, "h h f enter 4 tab enter")
  expect tab.count(css(".form")) == 0
  finish(tab)
  expect tab.texts(css(".invalid .label")) == ["Date of expense *"]
  expect tab.texts(css(".invalid .answer")) == ["4"]
  expect tab.texts(css(".invalid .error")) == ["Write it like 31/01/2027"]
  expect tab.texts(css("[data-part=category] .answer")) == ["Meals"]
  expect tab.texts(css("[data-part=amount] .label")) == ["Amount *"]
  expect tab.texts(css(".form .on")) == ["Pay with my salary", "Pounds", "Updates by email"]
  expect tab.count(css(".part")) == 27
}

import test_tabs { css }
import ../tester { begin, fill, fill_claim, finish, heard, press, type_keys }

with test_tabs

test "the debrief says what became of the claim" {
  (date, outcome) = each(
    ("04/01/2027", "Sent correctly"),
    ("01/04/2027", "Sent with the wrong date"),
    ("4 January", "Not sent"),
  )
  tab = begin("First audit", 3)
  fill_claim(tab, date)
  press(tab, "enter")
  finish(tab)
  expect tab.texts(css(".outcome")) == [outcome]
}

test "a claim that's well formed is sent, and the debrief names each of its wrong details" {
  set_time_limit(120s)
  tab = begin("Warm-up", 1)
  for (keys, answer) in [
    ("tab tab", "Sam"), ("tab", "20418"), ("tab tab tab", "1/4/2027"), ("tab", "Hotel"),
    ("tab", "48"),
  ] {
    press(tab, keys)
    type_keys(tab, answer)
  }

  // These press Euros, attach the receipt, tick the box and send the claim.
  press(tab, "tab tab enter h f enter h h up up space down enter")
  expect heard(tab) == "Your claim has been sent, alert"
  finish(tab)
  expect tab.texts(css(".outcome"))
    == ["Sent with the wrong name, staff number, date, category, amount, currency"]
}

test "a claim that's changed counts as it was last sent" {
  set_time_limit(120s)
  (last_key, outcome) = each(("enter", "Sent correctly"), ("s", "Sent with the wrong date"))
  tab = begin("First audit", 3)
  fill_claim(tab, "01/04/2027")
  press(tab, "enter h h h f")
  fill(tab, "04/01/2027")
  press(tab, "shift+h shift+h shift+f {last_key}")
  finish(tab)
  expect tab.texts(css(".outcome")) == [outcome]
}

test "the form is uncovered as it was left, with the error that was never heard" {
  tab = begin("First audit", 3)
  press(tab, "h h f enter 4 tab down")
  expect tab.count(css(".form")) == 0
  finish(tab)
  expect tab.texts(css(".invalid .label")) == ["Date of expense *"]
  expect tab.texts(css(".invalid .answer")) == ["4"]
  expect tab.texts(css(".invalid .error")) == ["Write it like 31/01/2027"]
  expect tab.texts(css("[data-part=category] .answer")) == ["Meals"]
  expect tab.texts(css("[data-part=amount] .label")) == ["Amount *"]
  expect tab.texts(css(".words .on")) == ["Pay with my salary", "Pounds", "Updates by email"]
  expect tab.count(css(".words .part")) == 27
}

test "a vague link is drawn with the words that it really had" {
  tab = begin("Full audit", 2)
  finish(tab)
  expect tab.texts(css(".words .underlined")) == ["Read the expenses policy", "Click here"]
}

import test_tabs { css }
import ../tester { begin, choose, finish, heard, hold, lift, press, report, step_out }

with test_tabs

test "the keyboard alone ends the exercise from inside a trap" {
  tab = begin("First audit", 6)
  press(tab, "f f f tab h k down shift+tab")
  expect heard(tab) == "Pay by bank transfer, toggle button, not pressed"
  press(tab, "escape tab tab tab enter")
  expect tab.is_focused(css("h1", text: "You found 0 of 3 barriers"))
}

test "the pointer alone ends the exercise from inside a trap" {
  tab = begin("First audit", 6)
  for _ in 0..3 { tab.click("Next field") }
  tab.click("Way out")
  choose(tab, "Finish and turn the lights on")
  expect tab.is_visible("You found 0 of 3 barriers")
}

test "a lift goes on from beyond the trap" {
  tab = begin("First audit", 6)
  press(tab, "f f f")
  lift(tab)
  expect heard(tab) == "The expense, heading level 2"
  press(tab, "tab")
  expect heard(tab) == "Date of expense, edit, blank, required"
}

test "a trap that's reported before a lift still earns its credit" {
  tab = begin("First audit", 6)
  press(tab, "f f f")
  report(tab, "Focus trap")
  lift(tab)
  expect tab.is_visible("Your findings (1)")
  finish(tab)
  expect tab.is_visible("You found 1 of 3 barriers")
}

test "the keyboard alone gets a lift from each trap, and finishes from inside it" {
  set_time_limit(120s)
  (number, way_in, last_button, beyond) = each(
    (3, "h shift+tab", "Pay by bank transfer", "The expense"),
    (2, "h h h shift+tab", "Dollars", "Proof of purchase"),
    (1, "up up up", "No updates", "This expense was for work"),
  )
  tab = begin("Full audit", number)
  press(tab, "{way_in} h k")
  expect tab.texts(css(".piece.name")) == [last_button]
  report(tab, "Focus trap")
  press(tab, "escape tab enter")
  expect tab.texts(css(".piece.name")) == [beyond]
  press(tab, "up h")
  expect tab.texts(css(".piece.name")) == [last_button]
  press(tab, "escape tab tab tab enter")
  expect tab.is_visible("You found 1 of 6 barriers")
}

test "Escape works while typing, and carrying on loses nothing" {
  tab = begin("First audit", 6)
  press(tab, "f enter r o escape h")
  if each(true, false) { choose(tab, "Carry on") } else { press(tab, "escape") }
  expect heard(tab) == "Full name, edit, ro, required"
  expect tab.is_focused(css("#reader"))
}

test "the reader isn't a trap itself" {
  tab = begin("Warm-up", 1)
  step_out(tab)
  expect tab.is_focused("Way out")
  for _ in 0..4 {
    if not tab.is_focused("Previous line") { press(tab, "tab") }
  }

  expect tab.is_focused("Previous line")
  expect tab.count(css(".line")) == 0
}

test "the next exercise starts afresh" {
  tab = begin("Warm-up", 1)
  press(tab, "f enter r")
  finish(tab)
  press(tab, "escape f")
  tab.click("Try another form")
  choose(tab, "Warm-up")
  tab.click("Start the exercise")
  press(tab, "f")
  expect heard(tab) == "Full name, edit, blank, required"
}

test "the way out stays open while Escape is held" {
  tab = begin("First audit", 6)
  press(tab, "f f f")
  hold(tab, "escape")
  expect tab.is_visible("Carry on")
}

test "the way out stays open after a double click" {
  tab = begin("First audit", 6)
  tab.double_click("Way out")
  expect tab.is_visible("Carry on")
}

test "Escape backs out of a report in a trap, and works with the focus anywhere" {
  tab = begin("First audit", 6)
  press(tab, "f f f r escape escape")
  choose(tab, "Carry on")
  tab.click(css("#task-title"))
  finish(tab)
  expect tab.is_visible("You found 0 of 3 barriers")
}

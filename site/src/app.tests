// Tests of the whole page. Each screen's own are beside its code.
import test_tabs { css, open_tab }
import ./tester { begin, fill, finish, heard, lift, press, report, type_keys }

with test_tabs

test "the first exercise in README.md runs as it's shown there" {
  set_time_limit(120s)
  salary = "Pay with my salary, toggle button, pressed"
  tab = begin("First audit", 6)
  expect heard(tab) == "New expense claim, heading level 1"
  press(tab, "f")
  expect heard(tab) == "Full name, edit, blank, required"
  press(tab, "enter")
  type_keys(tab, "Robin Okafor")
  press(tab, "enter")
  expect heard(tab) == "Full name, edit, Robin Okafor, required"
  press(tab, "f")
  expect heard(tab) == "edit, blank, required"
  report(tab, "Missing label")
  for line in [salary, "Pay by bank transfer, toggle button, not pressed", salary] {
    press(tab, "f")
    expect heard(tab) == line
  }

  report(tab, "Focus trap")
  lift(tab)
  expect heard(tab) == "The expense, heading level 2"
  finish(tab)
  expect tab.is_visible("You found 2 of 3 barriers")
  expect tab.texts(css("article:not(.found) h3")) == ["Silent error: Date of expense"]
}

test "every screen fits a narrow window, with the way out in view" {
  set_time_limit(120s)
  tab = open_tab("/")
  tab.resize(each(320, 768), 640)
  expect not tab.overflows_horizontally(css("html"))
  tab.click("Start the exercise")
  press(tab, "f")
  fill(tab, "W".repeat(40))
  report(tab, "Silent error")
  tab.click("Say it again")
  expect not tab.overflows_horizontally(css("html"))
  expect 0.0 <= tab.bounding_box("Way out").y < 60.0
  finish(tab)
  expect not tab.overflows_horizontally(css("html"))
}

test "random use doesn't break the page" {
  set_time_limit(120s)
  begin("Full audit", 2).run_random_steps(80)
}

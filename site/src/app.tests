// Tests of the whole page. Each screen's own are beside its code.
import test_tabs { css, open_tab }
import ./tester { begin, fill, finish, press, report }

with test_tabs

test "every screen fits a narrow window, with the way out in view" {
  set_time_limit(120s)
  tab = open_tab("/")
  tab.resize(each(320, 768), 640)
  expect not tab.overflows_horizontally(css("html"))
  tab.click("Start the exercise")
  press(tab, "f")
  fill(tab, "W".repeat(40))
  report(tab, "Silent error")
  tab.click("Say it again")
  expect not tab.overflows_horizontally(css("html"))
  expect 0.0 <= tab.bounding_box("Way out").y < 60.0
  finish(tab)
  expect not tab.overflows_horizontally(css("html"))
}

test "random use doesn't break the page" {
  set_time_limit(120s)
  begin("Full audit", 2).run_random_steps(80)
}

import test_tabs { css }
import ../tester { begin, fill, press }

with test_tabs

test "on a phone, the keypad doesn't cover an error or the box to mend it in" {
  set_time_limit(120s)
  tab = begin("Warm-up", 1)
  tab.resize(320, 568)
  press(tab, "h h f")
  fill(tab, "4 January 2027")
  press(tab, "enter")
  keypad = tab.bounding_box(css(".keypad"))
  expect not keypad.overlaps(tab.bounding_box(css(".caption")))
  expect not keypad.overlaps(tab.bounding_box(css("#draft")))
}

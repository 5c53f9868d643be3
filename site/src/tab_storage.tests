// What Back and Forward show is in test/back_and_forward.mjs, since a page test can't set that up.
import test_tabs
import uuid
import ./tester { begin, heard, press }

with test_tabs

test "one reload after another keeps the exercise, and the device keeps nothing of it" {
  set_time_limit(120s)
  tab = begin("Warm-up", 1)
  for _ in 0..3 {
    press(tab, "down")
    tab.reload()
  }

  expect heard(tab) == "Your details, heading level 2"
  expect tab.stored_keys(:device) == ["spent-marks"]
  marks = (tab.stored(:device, "spent-marks") else "").lines()
  expect marks.size == 2 and marks.all(mark => uuid.parse(mark) is not none)
}

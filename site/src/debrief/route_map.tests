import test_tabs { BrowserTab, css, wait }
import ../tester { begin, finish, lift, press }

with test_tabs

// Goes by link, heading and field into the trap, round it twice, and out by a lift.
fn tour() -> BrowserTab {
  tab = begin("First audit", 6)
  press(tab, "down k h f f f tab tab tab h")
  lift(tab)
  finish(tab)
  tab
}

test "the route has a leg for each different move, and a stop for each part" {
  tab = tour()
  kinds = ["by_line", "by_link", "by_heading", "by_field", "carried"]
  expect kinds.map(kind => tab.count(css(".legs .{kind}"))) == [1, 1, 1, 5, 1]
  expect tab.count(css(".stop")) == 9

  // The lift runs from the edge of "Pay by bank transfer" to the end of "The expense".
  expect tab.attribute(css(".legs .carried"), "d") == "M 382 321 Q 297 423 170 385"
  expect tab.count(css(".stop[cx='170'][cy='385']")) == 1

  // Only the leg from the trap's first button to its second was taken twice.
  expect tab.attribute(css(".legs [stroke-width='3']"), "d") == "M 200 321 Q 291 251 382 321"
}

test "the slider shows the route so far, and what was heard there" {
  tab = tour()
  expect tab.texts(css(".position")) == ["12 of 12"] and tab.value("Step") == "12"
  tab.type("Step", "6")
  expect tab.texts(css(".replay .quote")) == ["edit, blank, required"]
  expect tab.count(css(".legs .leg")) == 5
  expect tab.bounding_box(css(".cursor"))
    .overlaps(tab.bounding_box(css("[data-part=staff_number] .box")))
}

test "a replay shows the form as it was then, and can be paused" {
  tab = begin("Warm-up", 1)
  press(tab, "f enter r o enter f")
  finish(tab)
  tab.click("Replay")
  wait(1s)
  tab.click("Pause")
  wait(3s)
  expect tab.texts(css(".position")) == ["2 of 4"] and tab.count(css(".answer", text: "ro")) == 0
  tab.click("Replay")
  wait(3s)
  expect tab.texts(css(".position")) == ["4 of 4"] and tab.count(css(".answer", text: "ro")) == 1
  expect tab.is_enabled("Replay")
}

test "moving the slider to the end stops a replay" {
  tab = tour()
  tab.click("Replay")
  tab.type("Step", "12")
  wait(2s)
  expect tab.texts(css(".position")) == ["12 of 12"] and tab.is_enabled("Replay")
}

test "a tester who never moved has one stop, and nothing to replay" {
  tab = begin("Warm-up", 1)
  finish(tab)
  expect tab.count(css(".stop")) == 1 and tab.count(css(".legs .leg")) == 0
  expect tab.is_disabled("Replay")
}

test "jumping to the last step during a replay ends it" {
  tab = begin("First audit", 6)
  press(tab, "f f f")
  finish(tab)
  tab.click("Replay")
  tab.click("Show step 4, your first visit")
  wait(2s)
  expect tab.texts(css(".position")) == ["4 of 4"] and tab.is_enabled("Replay")
}

test "pausing just after a jump to the last step stays there" {
  tab = begin("First audit", 6)
  press(tab, "f f f")
  finish(tab)
  tab.click("Replay")
  tab.click("Show step 4, your first visit")
  tab.click("Pause")
  expect tab.texts(css(".position")) == ["4 of 4"]
}

test "Pause holds the step that's showing, however the replay came to it" {
  set_time_limit(120s)
  tab = begin("First audit", 6)
  press(tab, "f f f")
  finish(tab)
  for time in [100ms, 1s, 1.5s] {
    for jump in [0, 3, 4] {
      tab.type("Step", "1")
      tab.click("Replay")
      wait(time)
      if jump > 0 { tab.click("Show step {jump}, your first visit") }
      position = tab.texts(css(".position"))
      tab.click("Pause")
      wait(2s)
      expect tab.texts(css(".position")) == position
    }
  }
}

test "the route is drawn over the form's boxes, and under all of its words" {
  tab = begin("Warm-up", 1)
  press(tab, "shift+f enter")
  finish(tab)
  expect tab.count(css(".part ~ .legs .leg")) == 2
    and tab.count(css(".legs ~ * :is(.box, .rule)")) == 0
  expect tab.count(css(".legs ~ .words .invalid .error")) == 7
  expect tab.texts(css(".legs ~ .words text")) == tab.texts(css(".part text"))
}

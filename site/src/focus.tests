// Where the page's own controls are as Tab and Shift+Tab reach them.
import test_tabs { BrowserTab, css }
import ./tester { begin, press, report, step_out }

with test_tabs

// The focus ring is 2 pixels wide, and 2 from its control.
const ring = 4.0

fn expect_focus_below(tab: BrowserTab, bar: Str, height: Int) {
  (focus, cover) = (tab.bounding_box(css(":focus")), tab.bounding_box(css(bar)))
  expect focus.y - ring >= cover.y + cover.height
  expect focus.y + focus.height + ring <= F64(height)
}

test "Shift+Tab brings a Withdraw button, and each of the keypad's, into view below the top bar" {
  set_time_limit(120s)
  tab = begin("Warm-up", 1)
  tab.resize(1280, 600)
  for _ in 0..6 {
    press(tab, "f")
    report(tab, "Missing label")
  }

  step_out(tab)
  for _ in 0..21 { press(tab, "tab") }
  expect tab.is_focused("Withdraw finding 6, Missing label")
  for _ in 0..4 { press(tab, "shift+tab") }
  expect tab.is_focused("Withdraw finding 2, Missing label")
  expect_focus_below(tab, ".audit > header", 600)

  tab.resize(640, 400)
  press(tab, "shift+tab")
  for _ in 0..14 {
    press(tab, "shift+tab")
    expect tab.count(css(".keypad :focus")) == 1
    expect_focus_below(tab, ".audit > header", 400)
  }
}

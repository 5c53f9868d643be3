// What the tester can see of the reader without scrolling.
import test_tabs { BoundingBox, BrowserTab, css, open_tab }
import ../tester { choose, press, type_answer }

with test_tabs

// The briefing is taller than a small window, so this leaves the page scrolled down to Start.
fn begin_in(width: Int, height: Int) -> BrowserTab {
  tab = open_tab("/")
  tab.resize(width, height)
  choose(tab, "Warm-up")
  tab.type("Form number", "1")
  tab.scroll_by("Start the exercise", 0.0, 5000.0)
  tab.click("Start the exercise")
  tab
}

fn bottom(box: BoundingBox) -> F64 { box.y + box.height }

// The page scrolls by whole pixels, so an edge may be off by a part of one.
fn expect_in_view(tab: BrowserTab, box: BoundingBox, height: Int) {
  expect box.y > bottom(tab.bounding_box(css(".audit > header"))) - 1.0
  expect bottom(box) < F64(height) + 1.0
}

test "in a small window, the top bar covers neither the announcement nor the typing box" {
  set_time_limit(120s)
  (width, height) = each((640, 400), (320, 568))
  tab = begin_in(width, height)
  expect_in_view(tab, tab.bounding_box(css(".caption")), height)
  press(tab, "f f")
  type_answer(tab, "LF-20417")
  expect_in_view(tab, tab.bounding_box(css("#draft")), height)
  press(tab, "tab")
  expect_in_view(tab, tab.bounding_box(css(".piece.name", text: "Staff number")), height)
}

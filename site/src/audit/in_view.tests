// What the tester can see without scrolling: the reader, and the control that has the page's focus.
import test_tabs { BoundingBox, BrowserTab, css, open_tab, wait }
import ../tester { begin, choose, press, report, step_out, type_answer, windows }

with test_tabs

const line_height = 28.0
const gap = 12.0
const one_frame = 20ms

// The briefing is taller than a small window, so this leaves the page scrolled down to Start.
fn begin_in(width: Int, height: Int) -> BrowserTab {
  tab = open_tab("/")
  tab.resize(width, height)
  choose(tab, "Warm-up")
  tab.type("Form number", "1")
  tab.scroll_by("Start the exercise", 0.0, 5000.0)
  tab.click("Start the exercise")
  tab
}

fn bottom(box: BoundingBox) -> F64 { box.y + box.height }

// The page scrolls by whole pixels, so an edge may be off by a part of one.
fn expect_in_view(tab: BrowserTab, box: BoundingBox, height: Int) {
  expect box.y > bottom(tab.bounding_box(css(".audit > header"))) - 1.0
  expect bottom(box) < F64(height) + 1.0
}

test "in a small window, the top bar covers neither the announcement nor the typing box" {
  set_time_limit(120s)
  (width, height) = each((640, 400), (320, 568))
  tab = begin_in(width, height)
  expect_in_view(tab, tab.bounding_box(css(".caption")), height)
  press(tab, "f f")
  type_answer(tab, "LF-20417")
  expect_in_view(tab, tab.bounding_box(css("#draft")), height)
  press(tab, "tab")
  expect_in_view(tab, tab.bounding_box(css(".piece.name", text: "Staff number")), height)
}

// The mode and any typing box are in view. So is the whole announcement if there's room, and
// otherwise its first line.
fn expect_readable(tab: BrowserTab, height: Int) {
  captions = tab.bounding_boxes(css(".caption"))
  whole = BoundingBox { ..captions[0], height: bottom(captions[captions.size - 1]) - captions[0].y }
  var room = F64(height) - bottom(tab.bounding_box(css(".audit > header")))
  var shown_until = F64(height)
  mode = tab.bounding_box(css("#mode"))
  expect_in_view(tab, mode, height)
  room -= mode.height + gap
  if tab.count(css("#draft")) > 0 {
    expect_in_view(tab, tab.bounding_box(css("#draft")), height)
    prompt = tab.bounding_box(css(".prompt"))
    room -= prompt.height + gap
    shown_until = prompt.y
  }

  needed = if whole.height <= room { whole } else { BoundingBox { ..whole, height: line_height } }
  expect_in_view(tab, needed, height)
  expect bottom(needed)
    < min(shown_until, bottom(tab.bounding_box(css("[aria-live]:has(.caption)")))) + 1.0
}

test "in any window, each key brings the announcement into view, wherever the page was scrolled" {
  set_time_limit(120s)
  (width, height) = windows[each(0..windows.size)]
  tab = begin_in(width, height)
  expect_readable(tab, height)

  // The second answer is as long as any can be. Its error is then given with the next element, and
  // is still there while that's being typed in.
  press(tab, "f f enter")
  for scroll in [-5000.0, 5000.0] {
    for keys in ["x", "enter", "s", "r escape", "escape enter", "enter"] {
      tab.scroll_by(css(".audit > header"), 0.0, scroll)
      press(tab, keys)
      expect_readable(tab, height)
    }

    tab.paste(css("#draft"), "W".repeat(40))
    for keys in ["up", "enter", "x", "down", "enter", "ctrl+a backspace"] {
      tab.scroll_by(css(".audit > header"), 0.0, scroll)
      press(tab, keys)
      expect_readable(tab, height)
    }
  }

  tab.click("Previous link")
  expect_readable(tab, height)

  // The first reload drops a line from the caption, and the others come with the page scrolled
  // away.
  for scroll in [0.0, -5000.0, 5000.0] {
    tab.scroll_by(css(".audit > header"), 0.0, scroll)
    tab.reload()
    wait(one_frame)
    expect_readable(tab, height)
  }
}

test "in a small window, the mode, the typing box and the list's chosen row are in view" {
  set_time_limit(120s)
  (width, height) = each((320, 568), (640, 400), (320, 256))
  tab = begin("Warm-up", 1)
  press(tab, "f f f f f f enter t enter")
  tab.resize(width, height)
  for (key, boxes) in [("tab", 1), ("enter", 0)] {
    press(tab, key)
    expect tab.count(css("#draft")) == boxes
    expect_readable(tab, height)
  }

  press(tab, "l right right")
  for _ in 0..15 { press(tab, "down") }
  expect tab.texts(css("#rows [aria-selected=true]")) == ["Send claim, button"]
  row = tab.bounding_box(css("#rows [aria-selected=true]"))
  for selector in ["#rows", "dialog"] {
    around = tab.bounding_box(css(selector))
    expect 0.0 <= around.y <= row.y and bottom(row) <= bottom(around) <= F64(height)
    expect 0.0 <= around.x and around.x + around.width <= F64(width)
  }

  press(tab, "enter")
  expect_readable(tab, height)
}

test "on a phone, the top bar's title takes two lines at most, beside the switch and the way out" {
  set_time_limit(120s)
  tab = begin_in(320, 568)
  for width in [320, 360, 375, 414, 448] {
    tab.resize(width, 568)
    boxes = tab.bounding_boxes(css(".audit > header > :is(h1, label, button)"))
    expect boxes.size == 3 and boxes.all(box => box.height < 40.0)
    for i in 1..3 { expect boxes[i - 1].x + boxes[i - 1].width <= boxes[i].x }
    expect not tab.overflows_horizontally(css(".audit > header"))
    expect not tab.overflows_horizontally(css(".audit > header label"))
  }
}

// The focus ring is 2 pixels wide, and 2 from its control.
const ring = 4.0

fn expect_focus_below(tab: BrowserTab, bar: Str, height: Int) {
  (focus, cover) = (tab.bounding_box(css(":focus")), tab.bounding_box(css(bar)))
  expect focus.y - ring >= cover.y + cover.height
  expect focus.y + focus.height + ring <= F64(height)
}

test "Shift+Tab brings a Withdraw button, and each of the keypad's, into view below the top bar" {
  set_time_limit(120s)
  tab = begin("Warm-up", 1)
  tab.resize(1280, 600)
  for _ in 0..6 {
    press(tab, "f")
    report(tab, "Missing label")
  }

  step_out(tab)
  for _ in 0..21 { press(tab, "tab") }
  expect tab.is_focused("Withdraw finding 6, Missing label")
  for _ in 0..4 { press(tab, "shift+tab") }
  expect tab.is_focused("Withdraw finding 2, Missing label")
  expect_focus_below(tab, ".audit > header", 600)

  tab.resize(640, 400)
  press(tab, "shift+tab")
  for _ in 0..14 {
    press(tab, "shift+tab")
    expect tab.count(css(".keypad :focus")) == 1
    expect_focus_below(tab, ".audit > header", 400)
  }
}

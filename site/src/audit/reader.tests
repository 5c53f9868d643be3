import test_tabs { BrowserTab, becomes_true, css, role }
import ../tester { begin, fill, heard, press, step_out, windows }

with test_tabs

test "the prompt says what can be done at the current element" {
  tab = begin("Warm-up", 1)
  expect tab.texts(css(".prompt")) == ["Press ↓ to read on."]
  for (keys, prompt) in [
    ("k", "Links don't leave the form in this exercise."),
    ("f f f", "Press Enter to use it."),
    ("f f f", "Press Enter to choose an option."),
    ("enter", "Press ↓, ↑ or a letter to choose."),
    ("enter h h h up up", "Press Space to tick or clear it."),
  ] {
    press(tab, keys)
    expect tab.texts(css(".prompt")) == [prompt]
  }
}

test "on a phone, the keypad doesn't cover an error or the box to mend it in" {
  set_time_limit(120s)
  tab = begin("Warm-up", 1)
  tab.resize(320, 568)
  press(tab, "h h f")
  fill(tab, "4 January 2027")
  press(tab, "enter")
  keypad = tab.bounding_box(css(".keypad"))
  expect not keypad.overlaps(tab.bounding_box(css(".caption")))
  expect not keypad.overlaps(tab.bounding_box(css("#draft")))
}

// These are drawn one under another, in this order.
const stack: List<Text> = [".history", "#mode", "#announcement", ".prompt", ".strides", ".actions"]

fn expect_room_for_everything(tab: BrowserTab) {
  boxes = stack.map(selector => tab.bounding_box(css(selector)))
  for i in 1..boxes.size { expect boxes[i - 1].y + boxes[i - 1].height <= boxes[i].y }

  notebook = tab.bounding_box(css(".notebook"))
  expect boxes.all(box => not box.overlaps(notebook))
}

test "nothing in the console covers anything else, in any window" {
  set_time_limit(120s)
  tab = begin("Warm-up", 1)
  press(tab, "h h f")
  for (width, height) in windows {
    tab.resize(width, height)
    for answer in ["4/1/2027", "W".repeat(40)] {
      press(tab, "enter")
      expect_room_for_everything(tab)
      tab.type(css("#draft"), answer)
      press(tab, "enter")
      expect_room_for_everything(tab)

      // Only the typing box may leave the caption too little room, so that it has to scroll.
      expect tab.bounding_box(css(".caption")) == tab.bounding_box(css("#announcement"))
    }
  }
}

test "a long transcript scrolls, and doesn't push the keypad away" {
  set_time_limit(120s)
  tab = begin("Warm-up", 1)
  keypad = tab.bounding_box(css(".keypad"))
  for _ in 0..27 { press(tab, "down") }
  expect tab.bounding_box(css(".keypad")) == keypad
}

// A press on a button takes the focus from the reader, so a button that moved then would be missed.
test "the console keeps its size when the reader loses the focus, in any window" {
  set_time_limit(120s)
  tab = begin("Warm-up", 1)
  press(tab, "f")
  fill(tab, "W".repeat(40))
  for (width, height) in windows {
    tab.resize(width, height)
    press(tab, "s")
    expect tab.texts(css(".prompt")) == ["Press Enter to type here."]
    before = tab.bounding_box(css(".console")).height
    tab.focus("Say it again")
    expect tab.texts(css(".prompt"))
      == ["Press S, or click this panel, to come back to the reader."]
    expect tab.bounding_box(css(".console")).height == before
  }
}

// Steps out of the reader, and expects the transcript to be one stop, just before the keypad.
fn tab_to_transcript(tab: BrowserTab) {
  step_out(tab)
  press(tab, "tab")
  expect tab.is_focused(role(:region, "Transcript"))
  press(tab, "tab")
  expect tab.is_focused("Previous line")
  press(tab, "shift+tab")
  expect tab.is_focused(role(:region, "Transcript"))
}

// Where the transcript's lines begin, from the top of its box.
fn lines_offset(tab: BrowserTab) -> F64 {
  tab.bounding_box(css(".history ol")).y - tab.bounding_box(css(".history")).y
}

test "the transcript has one stop in the Tab order, where Page Up and Page Down scroll it" {
  set_time_limit(120s)
  tab = begin("Warm-up", 1)
  press(tab, "f")
  tab_to_transcript(tab)
  press(tab, "s")
  for _ in 0..60 { press(tab, "down") }
  tab_to_transcript(tab)

  (at_end, current) = (lines_offset(tab), heard(tab))
  press(tab, "pageup")
  expect becomes_true(2s, () => lines_offset(tab) > at_end + 200.0)
  press(tab, "pagedown")
  expect becomes_true(2s, () => (lines_offset(tab) - at_end).abs() < 1.0)
  expect tab.count(css(".line")) == 62 and heard(tab) == current
}

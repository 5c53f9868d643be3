import test_tabs { BrowserTab, css }
import ../tester { begin, fill, press, windows }

with test_tabs

test "on a phone, the keypad doesn't cover an error or the box to mend it in" {
  set_time_limit(120s)
  tab = begin("Warm-up", 1)
  tab.resize(320, 568)
  press(tab, "h h f")
  fill(tab, "4 January 2027")
  press(tab, "enter")
  keypad = tab.bounding_box(css(".keypad"))
  expect not keypad.overlaps(tab.bounding_box(css(".caption")))
  expect not keypad.overlaps(tab.bounding_box(css("#draft")))
}

// These are drawn one under another, in this order.
const stack: List<Text> = [".history", "#announcement", ".prompt", ".strides", ".actions"]

fn expect_room_for_everything(tab: BrowserTab) {
  boxes = stack.map(selector => tab.bounding_box(css(selector)))
  for i in 1..boxes.size { expect boxes[i - 1].y + boxes[i - 1].height <= boxes[i].y }

  notebook = tab.bounding_box(css(".notebook"))
  expect boxes.all(box => not box.overlaps(notebook))
}

test "nothing in the console covers anything else, in any window" {
  set_time_limit(120s)
  tab = begin("Warm-up", 1)
  press(tab, "h h f")
  for (width, height) in windows {
    tab.resize(width, height)
    for answer in ["4/1/2027", "W".repeat(40)] {
      press(tab, "enter")
      expect_room_for_everything(tab)
      tab.type(css("#draft"), answer)
      press(tab, "enter")
      expect_room_for_everything(tab)

      // Only the typing box may leave the caption too little room, so that it has to scroll.
      expect tab.bounding_box(css(".caption")) == tab.bounding_box(css("#announcement"))
    }
  }
}

test "a long transcript scrolls, and doesn't push the keypad away" {
  set_time_limit(120s)
  tab = begin("Warm-up", 1)
  keypad = tab.bounding_box(css(".keypad"))
  for _ in 0..27 { press(tab, "down") }
  expect tab.bounding_box(css(".keypad")) == keypad
}

// A press on a button takes the focus from the reader, so a button that moved then would be missed.
test "the console keeps its size when the reader loses the focus, in any window" {
  set_time_limit(120s)
  tab = begin("Warm-up", 1)
  press(tab, "f")
  fill(tab, "W".repeat(40))
  for (width, height) in windows {
    tab.resize(width, height)
    press(tab, "s")
    expect tab.texts(css(".prompt")) == ["Press Enter to type here."]
    before = tab.bounding_box(css(".console")).height
    tab.focus("Say it again")
    expect tab.texts(css(".prompt"))
      == ["Press S, or click this panel, to come back to the reader."]
    expect tab.bounding_box(css(".console")).height == before
  }
}

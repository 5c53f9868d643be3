// One key can give a field's error, the next element and a mode's name together. These check what
// then reaches the voice, the caption and the live region.
import test_tabs { BrowserTab, css }
import ../tester {
  announcement_count, begin, choose, finish, heard, press, report, type_answer, type_keys,
}
import ./voice { FakeVoice, Voice, spoken }

with test_tabs, Voice = FakeVoice {}

type Press = key(Text) | button(Text)

// These are all the ways to hand in a staff number and move on. Each has the element that it leads
// to, and the keys that lead back.
const ways_to_leave: List<(Press, Text, Text)> = [
  (:key("tab"), "Pay with my salary, toggle button, pressed", "shift+f"),
  (:key("shift+tab"), "Full name, edit, blank, required", "down"),
  (:key("down"), "The five digits on your badge, without the letters, text", "up"),
  (:key("up"), "Full name, edit, blank, required", "f"),
  (:button("Next line"), "The five digits on your badge, without the letters, text", "up"),
  (:button("Previous line"), "Full name, edit, blank, required", "f"),
  (:button("Next tab stop"), "Pay with my salary, toggle button, pressed", "shift+f"),
  (:button("Previous tab stop"), "Full name, edit, blank, required", "down"),
  (:button("Next heading"), "The expense, heading level 2", "shift+h f f"),
  (:button("Previous heading"), "Your details, heading level 2", "f f"),
  (:button("Next field"), "Pay with my salary, toggle button, pressed", "shift+f"),
  (:button("Previous field"), "Full name, edit, blank, required", "f"),
  (:button("Next link"), "Get help with a lost receipt, link", "k f f"),
  (:button("Previous link"), "Read the expenses policy, link", "f f"),
]

const ways_to_stay: List<Press> = [
  :key("enter"), :key("escape"),
  :button("Activate"), :button("Say it again"), :button("Report a barrier"), :button("Way out"),
]

fn make(tab: BrowserTab, action: Press) {
  match action {
    :key(name) => tab.press(name)
    :button(name) => tab.click(name)
  }
}

// Returns what the voice has said since it was last cut off.
fn said_in_full() -> List<Text> {
  cut_off_at = Voice.hush.calls.last()?.start_index else panic("the voice was never turned on")
  Voice.say.calls.filter(call => call.start_index > cut_off_at).map(call => call.args.text)
}

// `modes` are the names that the voice has given since the lines. The live region has the last.
fn expect_given(tab: BrowserTab, lines: List<Text>, modes: List<Text> = []) {
  expect said_in_full() == lines + modes
  expect tab.texts(css("[aria-live] :is(.spoken, .new-mode)"))
    == lines + modes[max(0, modes.size - 1)..]
  expect tab.bounding_boxes(css("[aria-live] .piece.role")).size == lines.size
}

const browse = "Browse mode"
const focus = "Focus mode"

// Types a staff number that's different each time, since an unchanged one isn't handed in. Returns
// the line that it will give.
fn type_next_number(tab: BrowserTab, edit number: Int, has_error: Bool) -> Text {
  number += 1
  answer = if has_error { "x{number}" } else { number.zero_pad(5) }
  if tab.count(css("#draft")) == 0 { press(tab, "enter") }
  tab.type(css("#draft"), answer)
  line = "Staff number, edit, {answer}, required"
  if has_error { "{line}, invalid entry: Use exactly five digits" } else { line }
}

test "an error is given as its field is left, and then the next element" {
  tab = begin("Warm-up", 1)
  tab.click("Speak aloud")
  press(tab, "f f")
  type_answer(tab, "LF-20417")
  press(tab, "tab")
  lines: List<Text> = [
    "Staff number, edit, LF-20417, required, invalid entry: Use exactly five digits",
    "Pay with my salary, toggle button, pressed",
  ]
  expect spoken()[3..] == ["Focus mode"] + lines + ["Browse mode"]
  expect tab.texts(css("[aria-live] .spoken")) == lines
  finish(tab)
  expect announcement_count(tab) == "5"
}

test "however an answer is handed in, its error is given once, and the current element last" {
  set_time_limit(120s)
  has_error = each(true, false)
  var number = 0
  tab = begin("Warm-up", 1)
  tab.click("Speak aloud")
  press(tab, "f f")
  for action in ways_to_stay {
    line = type_next_number(tab, edit number, has_error)
    make(tab, action)
    expect_given(tab, [line], modes: if action == :button("Say it again") { [] } else { [browse] })
    if tab.count(css("dialog")) > 0 { press(tab, "escape") }
  }

  for (action, next, way_back) in ways_to_leave {
    line = type_next_number(tab, edit number, has_error)
    make(tab, action)
    is_in_next_field = action is :key("shift+tab") | :button("Previous tab stop")
    expect_given(
      tab,
      if has_error { [line, next] } else { [next] },
      modes: if is_in_next_field { [] } else { [browse] },
    )
    expect tab.texts(css(".line")).last() == line
    press(tab, way_back)
    expect_given(tab, [line], modes: if is_in_next_field { [browse] } else { [] })
  }
}

const staff_error = "Staff number, edit, LF-20417, required, invalid entry: Use exactly five digits"
const pay_button = "Pay with my salary, toggle button, pressed"

fn type_bad_staff_number() -> BrowserTab {
  tab = begin("Warm-up", 1)
  tab.click("Speak aloud")
  press(tab, "f f")
  type_answer(tab, "LF-20417")
  tab
}

test "an error that Enter has given isn't given again by Tab" {
  tab = type_bad_staff_number()
  press(tab, "enter")
  expect_given(tab, [staff_error], modes: [browse])
  press(tab, "tab")
  expect_given(tab, [pay_button])
}

test "an error isn't given again as its field is passed through" {
  tab = type_bad_staff_number()
  press(tab, "tab shift+tab tab")
  expect_given(tab, [pay_button], modes: [browse])
}

test "a new mode is named last, and that isn't an announcement" {
  set_time_limit(120s)
  tab = begin("Warm-up", 1)
  tab.click("Speak aloud")
  tab.click(css("#reader"))
  press(tab, "tab tab tab")
  type_keys(tab, "LF-20417")
  press(tab, "tab")
  expect_given(tab, [staff_error, pay_button], modes: [browse])
  press(tab, "shift+tab")
  expect_given(tab, [staff_error], modes: [focus])
  type_keys(tab, "20417")
  press(tab, "enter")
  expect_given(tab, ["Staff number, edit, 20417, required"], modes: [browse])
  press(tab, "enter enter")
  expect_given(tab, ["Staff number, edit, 20417, required"], modes: [browse, focus, browse])
  expect not tab.has_text(css(".history"), "mode")
  finish(tab)
  expect announcement_count(tab) == "8"
}

test "turning the voice on gives the current line, and no mode's name" {
  tab = type_bad_staff_number()
  tab.click("Speak aloud")
  tab.click("Activate")
  tab.click("Speak aloud")
  expect said_in_full() == [staff_error]
}

test "S and a reload give only the current element" {
  tab = type_bad_staff_number()
  press(tab, "tab")
  if each(true, false) {
    press(tab, "s")
  } else {
    tab.reload()
    tab.click("Speak aloud")
  }

  expect_given(tab, [pay_button])
}

test "an unlabeled field's error is given without its label, and R quotes the current element" {
  tab = begin("First audit", 6)
  tab.click("Speak aloud")
  press(tab, "f f enter x up")
  name_line = "Full name, edit, blank, required"
  expect_given(
    tab,
    ["edit, x, required, invalid entry: Use exactly five digits", name_line],
    modes: [browse],
  )
  press(tab, "r")
  expect tab.texts(css("dialog .quote")) == [name_line]
  expect not tab.screen().contains("Staff number") and not tab.has_text(css("body"), "Staff number")
}

test "both lines stay while the next answer is typed, and go when that's handed in" {
  tab = type_bad_staff_number()
  press(tab, "up enter r o")
  expect_given(tab, [staff_error, "Full name, edit, blank, required"], modes: [browse, focus])
  press(tab, "enter")
  expect_given(tab, ["Full name, edit, ro, required"], modes: [browse])
}

test "both lines stay through each dialog and a report, and go at the next announcement" {
  set_time_limit(120s)
  both = "Staff number, edit, x, required, invalid entry: Use exactly five digits\n{pay_button}"
  tab = begin("Warm-up", 1)
  press(tab, "tab tab tab x tab")
  expect heard(tab) == both
  for key in ["r", "l", "escape"] {
    press(tab, key)
    expect tab.count(css("dialog")) == 1
    press(tab, "escape")
    expect tab.count(css("dialog")) == 0 and heard(tab) == both
  }

  report(tab, "Focus trap")
  expect tab.texts(css(".notebook .place")) == ["Pay with my salary, under Your details (step 6)"]
  expect heard(tab) == both
  press(tab, "s")
  expect heard(tab) == pay_button
}

test "an error that was left isn't carried into the next exercise" {
  set_time_limit(120s)
  tab = type_bad_staff_number()
  press(tab, "tab")
  finish(tab)
  tab.click("Try another form")
  choose(tab, "Warm-up")
  tab.click("Start the exercise")
  for _ in 0..5 {
    expect tab.count(css(".caption")) == 1 and tab.count(css(".new-mode")) == 0
    press(tab, "down")
  }
}

test "leaving a silent error looks and sounds just like leaving a good answer" {
  set_time_limit(120s)

  // Each bad answer is as long as its good one, so that even the layout can be compared.
  (number, way_in, good, bad, action) = each(
    (1, "f f", "12345", "1234x", Press.key("up")),
    (3, "h h f", "4/1/2027", "4-1-2027", Press.key("tab")),
    (7, "h h f f f", "12.34", "12,34", Press.button("Next heading")),
  )
  seen = [good, bad].map(answer => {
    tab = begin("First audit", number)
    tab.click("Speak aloud")
    press(tab, way_in)
    type_answer(tab, answer)
    make(tab, action)
    expect_given(tab, [heard(tab)], modes: if action == :key("tab") { [] } else { [browse] })
    expect tab.count(css(".spoken")) == 1
    (said_in_full(), tab.screen().replace(answer, "…"), tab.bounding_boxes(css(".console *")))
  })

  expect seen[0] == seen[1]
}

import test_tabs { css }
import ../tester { announcement_count, begin, finish, press, type_answer }

pub data FakeVoice { is_installed: Bool = true }

pub FakeVoice is Voice {
  fn is_available(self) -> Bool { @is_installed }
  fn say(self, _text: Str) {}
  fn hush(self) {}
}

pub fn spoken() -> List<Text> { Voice.say.calls.map(call => call.args.text) }

test "announcements are spoken only while the switch is on" with test_tabs, Voice = FakeVoice {} {
  tab = begin("First audit", 6)
  press(tab, "f")
  tab.click("Speak aloud")
  press(tab, "f s")
  tab.click("Speak aloud")
  press(tab, "f")
  expect spoken()
    == ["Full name, edit, blank, required", "edit, blank, required", "edit, blank, required"]
}

test "a browser that can't speak has no switch"
    with test_tabs, Voice = FakeVoice { is_installed: false } {
  tab = begin("Warm-up", 1)
  expect not tab.is_visible("Speak aloud")
}

test "an error is given as its field is left, and then the next element"
    with test_tabs, Voice = FakeVoice {} {
  tab = begin("Warm-up", 1)
  tab.click("Speak aloud")
  press(tab, "f f")
  type_answer(tab, "LF-20417")
  press(tab, "tab")
  lines: List<Text> = [
    "Staff number, edit, LF-20417, required, invalid entry: Use exactly five digits",
    "Pay with my salary, toggle button, pressed",
  ]
  expect spoken()[3..] == ["Focus mode"] + lines + ["Browse mode"]
  expect tab.texts(css("[aria-live] .spoken")) == lines
  finish(tab)
  expect announcement_count(tab) == "5"
}

import test_tabs
import ../tester { begin, press }

pub data FakeVoice { is_installed: Bool = true }

pub FakeVoice is Voice {
  fn is_available(self) -> Bool { @is_installed }
  fn say(self, _text: Str) {}
  fn hush(self) {}
}

pub fn spoken() -> List<Text> { Voice.say.calls.map(call => call.args.text) }

test "announcements are spoken only while the switch is on" with test_tabs, Voice = FakeVoice {} {
  tab = begin("First audit", 6)
  press(tab, "f")
  tab.click("Speak aloud")
  press(tab, "f s")
  tab.click("Speak aloud")
  press(tab, "f")
  expect spoken()
    == ["Full name, edit, blank, required", "edit, blank, required", "edit, blank, required"]
}

test "a browser that can't speak has no switch"
    with test_tabs, Voice = FakeVoice { is_installed: false } {
  tab = begin("Warm-up", 1)
  expect not tab.is_visible("Speak aloud")
}

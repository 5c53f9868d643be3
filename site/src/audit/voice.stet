// Says the announcements aloud, for a tester who wants to look away altogether.
import browser
import ../rules/elements { Row }

pub port Voice {
  is_available() -> Bool

  // This waits its turn behind whatever is being said.
  say(text: Str)
  hush()
}

pub data BrowserVoice {}

pub BrowserVoice is Voice {
  fn is_available(self) -> Bool { window.supports("speechSynthesis") }

  fn say(self, text: Str) {
    utterance = SpeechSynthesisUtterance(text)
    utterance.lang = "en-GB"
    utterance.rate = 1.2
    window.speech_synthesis.speak(utterance)
  }

  fn hush(self) { window.speech_synthesis.cancel() }
}

// `step` tells one announcement from the next, even if their words are the same. `row` is the one
// that's chosen in the elements list, with its line.
pub view VoiceSwitch(step: Int, lines: List<Text>, row: (Row, Text)?, mode: Text) {
  var is_available = Voice.is_available()
  var is_on = false

  // These are as they were when the voice last spoke, and are none until it has.
  var last_step: Int? = none
  var last_mode: Text? = none

  task speak {
    run while @is_on
    restart on step, row, mode

    // As in a real reader, a move cuts off whatever was being said.
    if @last_step != step or row is not none { Voice.hush() }
    if @last_step != step {
      for line in lines { Voice.say(line) }
    }

    if row is some((_, line)) { Voice.say(line) }
    if @last_mode is some(before) and before != mode { Voice.say(mode) }
    @last_step = step
    @last_mode = mode
  }

  if @is_available {
    <label>
      <input
        type="checkbox"
        role="switch"
        checked={@is_on}
        on.change={
          @is_on = checked
          @last_step = none
          @last_mode = none
          Voice.hush()
        }
      />
      "Speak aloud"
    </label>
  }
}

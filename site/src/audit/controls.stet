// Turns the tester's keys and clicks into commands.
import browser
import widgets/shortcuts { Keys }
import ../rules/exercise { Gesture }
import ../rules/modes { Mode }
import ../rules/navigation { Direction, Stride }
import ../session
import ./dialogs
import ./said_together

type Intent = perform(Gesture) | report | list | leave

pub table keys_for(stride: Stride, direction: Direction) -> Keys {
  :line     | :forward  => "down"
  :line     | :backward => "up"
  :tab_stop | :forward  => "tab"
  :tab_stop | :backward => "shift+tab"
  :heading  | :forward  => "h"
  :heading  | :backward => "shift+h"
  :field    | :forward  => "f"
  :field    | :backward => "shift+f"
  :link     | :forward  => "k"
  :link     | :backward => "shift+k"
}

// Outside the reader, these keys work the page's own buttons.
const reader_only_keys: List<Text> = ["tab", "shift+tab", "enter", "space"]
const keys_in_focus_mode: List<Text> = ["tab", "shift+tab", "enter", "up", "down", "escape"]

pub var mode = Mode.browse

// This tells one typing box from the next, when Tab goes straight from field to field.
pub var box_number = 0

// This is what has been typed of an option's name, if nothing else has been done since.
var spelled = ""

// This is the place on the keyboard of the latest key, if it went down in the typing box.
var key_typed: Text? = none

// Goes back to browse mode with nothing half typed, as a reload does.
pub fn reset() {
  @mode = :browse
  said_together.start_afresh()
  forget_keys()
}

// A new key, a click or a gesture ends whatever the keys before it had begun.
pub fn forget_keys() {
  @spelled = ""
  @key_typed = none
}

// Handles a key that's pressed anywhere on the page.
pub fn press(event: KeyEvent, is_in_reader: Bool = false) {
  // The page's handler would take a letter that the reader passed over for a shortcut.
  if is_in_reader { event.stop_propagation() }
  if session.earshot() is none or event.key is "Shift" | "CapsLock" { return }
  spelled_before = copy @spelled
  if not event.repeat {
    forget_keys()
    if event.in_text_field { @key_typed = event.code }
  } else if event.in_text_field and (@key_typed != event.code or event.key == " ") {
    // This was already held as the box got the focus, or is Space, which never repeats there.
    event.prevent_default()
  }

  keys = shortcuts.keys_of(KeyEvent { ..event, key: latin_key(event) }) else return
  if reader_only_keys.has(keys) and not is_in_reader { return }
  if @mode == :choosing
      and not event.repeat
      and modes.spell_on(spelled_before, unshifted(keys)) is some(longer) {
    event.prevent_default()
    @spelled = longer
    return
  }

  intent = intent_of(keys, @mode, is_in_reader) else return
  event.prevent_default()
  if event.repeat and intent is not :perform(:move(_, _)) { return }
  match intent {
    :perform(gesture) => perform(gesture)
    :report => dialogs.report_here()
    :list => dialogs.open_list()
    :leave => dialogs.open(:way_out)
  }

  if intent is :perform(:choose(_)) { @spelled = unshifted(keys) }
}

// Takes a letter that isn't Latin for the one at its place on a US keyboard, which is in its code,
// as in "KeyH". Marks count, since alphabets such as Thai and Hindi write vowels with them.
fn latin_key(event: KeyEvent) -> Text {
  other_letter = RegExp(`(?![\p{sc=Latin}\p{sc=Common}\p{sc=Inherited}])[\p{L}\p{M}]`, "u")
  if event.code.strip_prefix("Key") is some(letter) and other_letter.test(event.key) {
    letter
  } else {
    event.key
  }
}

fn unshifted(keys: Str) -> Str { keys.strip_prefix("shift+") else keys }

fn intent_of(keys: Str, current: Mode, is_in_reader: Bool) -> Intent? {
  // In focus mode, only these few keys can move the cursor or open a dialog, and none is a letter.
  claim if current != :browse
      and result is some(intent)
      and intent is not :perform(:choose(_) | :listen) {
    keys is "tab" | "shift+tab" | "enter" | "space" | "up" | "down" | "escape"
  }

  claim if keys == "escape" { result == :leave }

  // S is the way back to the reader, in either mode.
  if keys == "s" and not is_in_reader { return :perform(:listen) }
  match current {
    :browse => shortcut_for(keys)
    :typing(_) => if keys_in_focus_mode.has(keys) { shortcut_for(keys) } else { none }
    :choosing if keys_in_focus_mode.has(keys) or keys == "space" => shortcut_for(keys)
    :choosing => :perform(:choose(try modes.option_for(unshifted(keys))))
  }
}

fn shortcut_for(keys: Str) -> Intent? {
  for stride in Stride.all {
    for direction in Direction.all {
      if keys == keys_for(stride, direction) { return :perform(:move(stride, direction)) }
    }
  }

  match keys {
    "enter" | "space" => :perform(:activate)
    "s" => :perform(:listen)
    "r" => :report
    "l" => :list
    "escape" => :leave
    else => none
  }
}

pub fn perform(asked: Gesture) {
  claim before session.apply(command) {
    command == :perform(asked)
      or command is :perform(:type_in(_))
      or (asked is :move(:line, _) and command is :perform(:choose(_)))
  }

  node = session.earshot()?.node else return
  forget_keys()
  is_leaving_answer = hand_in() and asked is :move(_, _)
  if @mode.gesture_for(asked, node) is some(gesture) {
    error_step = if is_leaving_answer { session.earshot()?.error_step() } else { none }
    said_together.start_afresh(error_step: error_step)
    session.apply(:perform(gesture))
  }

  reached = session.earshot()?.node else return
  set_mode(@mode.after(asked, reached))
  if asked != :listen { @box_number += 1 }
  Window.focus(if @mode is :typing(_) { "draft" } else { "reader" })
}

fn set_mode(next: Mode) {
  if next.title() != @mode.title() and session.earshot() is some(earshot) {
    said_together.add_mode_name(earshot.latest_step())
  }

  @mode = next
}

pub fn set_draft(text: Str) { @mode = :typing(text) }

// As in a real form, what was typed stays in the field however the tester leaves it. Returns
// false if there was nothing new.
fn hand_in() -> Bool {
  claim before session.apply(command) { command is :perform(:type_in(_)) }
  claim before session.apply(_) { Mode.changed_answer returned some(_) }

  node = session.earshot()?.node else return false
  answer = @mode.changed_answer(node) else return false
  session.apply(:perform(:type_in(answer)))
  true
}

pub fn leave_focus_mode() {
  _ = hand_in()
  set_mode(:browse)
}

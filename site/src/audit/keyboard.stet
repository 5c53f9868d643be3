// Hears each key that's pressed on the page, and does what it asks for.
import browser
import widgets/shortcuts
import ../session
import ./controls
import ./dialogs
import ./held_keys
import ./key_map { intent_of }
import ./spelling

pub fn handle(event: KeyEvent, is_in_reader: Bool = false) {
  // The page's handler would take a letter that the reader passed over for a shortcut.
  if is_in_reader { event.stop_propagation() }
  if session.earshot() is none or event.key is "Shift" | "CapsLock" { return }
  held_keys.guard_typing_box(event)

  // This is none for a key that can't be a shortcut, such as Ctrl by itself.
  keys = shortcuts.keys_of(KeyEvent { ..event, key: latin_key(event) })
  if not event.repeat and spelling.go_on(keys, controls.mode) {
    event.prevent_default()
  } else if keys is some(shortcut) {
    dispatch(event, shortcut, is_in_reader)
  }
}

fn dispatch(event: KeyEvent, keys: Str, is_in_reader: Bool) {
  intent = intent_of(keys, controls.mode, is_in_reader) else return
  event.prevent_default()
  if event.repeat and intent is not :perform(:move(_, _)) { return }
  match intent {
    :perform(gesture) => {
      controls.perform(gesture)
      if gesture is :choose(_) { spelling.start(keys) }
    }
    :report => dialogs.report_here()
    :list => dialogs.open_list()
    :leave => dialogs.open(:way_out)
  }
}

// Takes a letter that isn't Latin for the one at its place on a US keyboard, which is in its code,
// as in "KeyH". Marks count, since alphabets such as Thai and Hindi write vowels with them.
fn latin_key(event: KeyEvent) -> Text {
  other_letter = RegExp(`(?![\p{sc=Latin}\p{sc=Common}\p{sc=Inherited}])[\p{L}\p{M}]`, "u")
  if event.code.strip_prefix("Key") is some(letter) and other_letter.test(event.key) {
    letter
  } else {
    event.key
  }
}

// Keeps a key that's held from outside the typing box from typing over the answer.

// This is the place on the keyboard of the latest key, if it went down in the typing box.
var key_typed: Text? = none

// A key repeats in the box only if it went down there, and Space never does.
pub fn guard_typing_box(event: KeyEvent) {
  if not event.repeat {
    @key_typed = if event.in_text_field { event.code } else { none }
  } else if event.in_text_field and (@key_typed != event.code or event.key == " ") {
    event.prevent_default()
  }
}

pub fn forget() { @key_typed = none }

// The reader's two modes. They decide which gestures a key makes, and aren't part of the exercise,
// so a saved one plays again without them.
import unicode
import ./exercise { Gesture }
import ./speech { Node }

// Anything but `browse` is focus mode.
pub type Mode = browse | typing(draft: Text)

// Returns the mode in which the element is answered.
pub fn mode_for(node: Node) -> Mode {
  if node.role == :text_field { :typing(node.state.value) } else { :browse }
}

// Returns what has been typed in the element, unless that's the answer that it already has.
pub fn Mode.changed_answer(self, node: Node) -> Text? {
  :typing(draft) = self else return none
  if unicode.trim(draft) == unicode.trim(node.state.value) { none } else { draft }
}

// Returns the gesture that's made for the one asked for. It's none if only the mode changes.
pub fn Mode.gesture_for(self, asked: Gesture, node: Node) -> Gesture? {
  if asked == :activate and mode_for(node) != :browse { none } else { asked }
}

// `reached` is the element that the cursor is on afterward.
pub fn Mode.after(self, asked: Gesture, reached: Node) -> Mode {
  match asked {
    :move(:tab_stop, _) => mode_for(reached)
    // That's Enter on a field, or on a Send button whose refusal leads to one.
    :activate if self == :browse => mode_for(reached)
    :listen => self
    else => :browse
  }
}

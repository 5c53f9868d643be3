// The reader's two modes. They decide which gestures a key makes, and aren't part of the exercise,
// so a saved one plays again without them.
import unicode
import ./exercise { Gesture }
import ./form { Category, category_named }
import ./navigation { Direction }
import ./speech { Node }

// Anything but `browse` is focus mode.
pub type Mode = browse | typing(draft: Text) | choosing

pub fn Mode.title(self) -> Text { if self == :browse { "Browse mode" } else { "Focus mode" } }

// Returns the mode in which the element is answered.
pub fn mode_for(node: Node) -> Mode {
  match node.role {
    :text_field => :typing(node.state.value)
    :combo_box => :choosing
    else => :browse
  }
}

// Returns what has been typed in the element, unless that's the answer that it already has.
pub fn Mode.changed_answer(self, node: Node) -> Text? {
  :typing(draft) = self else return none
  if unicode.trim(draft) == unicode.trim(node.state.value) { none } else { draft }
}

// Returns the gesture that's made for the one asked for. It's none if only the mode changes.
pub fn Mode.gesture_for(self, asked: Gesture, node: Node) -> Gesture? {
  match asked {
    :activate if mode_for(node) != :browse => none
    :move(:line, direction) if self == :choosing => :choose(option_beside(node.state.value, direction))
    else => asked
  }
}

fn option_beside(answer: Str, direction: Direction) -> Category {
  current = category_named(answer) else return Category.all[0]
  Category.all.get(Int(current) + if direction == :forward { 1 } else { -1 }) else current
}

pub fn option_for(letter: Str) -> Category? {
  Category.all.first_where(option => option.label.first_bytes(1).equals_no_case_ascii(letter))
}

// `reached` is the element that the cursor is on afterward.
pub fn Mode.after(self, asked: Gesture, reached: Node) -> Mode {
  match asked {
    :move(:tab_stop, _) => mode_for(reached)
    // That's Enter on a field, or on a Send button whose refusal leads to one.
    :activate if self == :browse => mode_for(reached)
    :move(:line, _) if self == :choosing => self
    :listen | :choose(_) => self
    else => :browse
  }
}

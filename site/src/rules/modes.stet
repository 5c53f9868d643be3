// The reader's two modes. They decide which gestures a key makes, and aren't part of the exercise,
// so a saved one plays again without them.
import unicode
import ./barriers { Barrier }
import ./exercise { Gesture, Step, step_after }
import ./exposure { expose }
import ./form { Category, category_named }
import ./navigation { Direction }
import ./speech { Node }

// Anything but `browse` is focus mode.
pub type Mode = browse | typing(draft: Text) | choosing

pub fn Mode.title(self) -> Text {
  if self == :browse { "Browse mode" } else { "Focus mode" }
}

// Returns the mode in which the element is answered.
pub fn mode_for(node: Node) -> Mode {
  match node.role {
    :text_field => :typing(node.state.value)
    :combo_box => :choosing
    else => :browse
  }
}

// Returns what has been typed in the element, unless that's the answer that it already has.
pub fn Mode.changed_answer(self, node: Node) -> Text? {
  // No change is lost.
  claim if self is :typing(typed) and unicode.trim(typed) != unicode.trim(node.state.value) {
    result == typed
  }

  :typing(draft) = self else return none
  if unicode.trim(draft) == unicode.trim(node.state.value) { none } else { draft }
}

// Returns the gesture that's made for the one asked for. It's none if only the mode changes.
pub fn Mode.gesture_for(self, asked: Gesture, node: Node) -> Gesture? {
  match asked {
    :activate if mode_for(node) != :browse => none
    :move(:line, direction) if self == :choosing =>
      :choose(option_beside(node.state.value, direction))
    else => asked
  }
}

fn option_beside(answer: Str, direction: Direction) -> Category {
  claim if answer == "" { result == :meals }
  claim every option: Category {
    if answer == option.label {
      Int(result) == (Int(option) + if direction == :forward { 1 } else { -1 }).clamp(0, 3)
    }
  }

  current = category_named(answer) else return Category.all[0]
  Category.all.get(Int(current) + if direction == :forward { 1 } else { -1 }) else current
}

pub fn option_for(letter: Str) -> Category? {
  Category.all.first_where(option => option.label.first_bytes(1).equals_no_case_ascii(letter))
}

// `spelled` is what has been typed of an option's name, from the letter that chose it. Returns that
// with one more letter, if it's the name's next.
pub fn spell_on(spelled: Str, letter: Str) -> Text? {
  if spelled.is_empty() or letter.size != 1 { return none }
  longer = "{spelled}{letter}"
  if Category.all.any(option => option.label.lower_ascii().starts_with(longer)) {
    longer
  } else {
    none
  }
}

// `reached` is the element that the cursor is on afterward.
pub fn Mode.after(self, asked: Gesture, reached: Node) -> Mode {
  match asked {
    :move(:tab_stop, _) => mode_for(reached)
    // That's Enter on a field, or on a Send button whose refusal leads to one.
    :activate if self == :browse => mode_for(reached)
    :move(:line, _) if self == :choosing => self
    :listen | :choose(_) => self
    else => :browse
  }
}

// In a field that's as it was found, nothing is handed in, and no move, Enter or Say it again
// changes anything on the form. The arrows in the combo box aren't moves, but choices.
pub proof fn passing_through_changes_nothing(
  at: Step,
  planted: [Barrier],
  mode: Mode,
  asked: Gesture,
) {
  require every barrier in planted { barrier.defect.suits(barrier.part) }
  require at.part.role is :text_field | :combo_box

  spec node = expose(at.form, planted, at.part)

  require mode == :browse
    or mode == mode_for(node)
    or (mode is :typing(draft) and unicode.trim(draft) == unicode.trim(at.form.answer(at.part)))
  require asked is :move(_, _) | :jump(_) | :lift | :activate | :listen
  require not (mode == :choosing and asked is :move(:line, _))

  claim mode.changed_answer(node) is none
  claim if mode.gesture_for(asked, node) is some(gesture) {
    identical(step_after(at, planted, gesture).form, at.form)
  }
}

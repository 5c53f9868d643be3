// What the pretend screen reader says. This file imports nothing, so it can't see the form. All
// that it knows of an element is a Node.

pub type Role =
  | text
  | heading(level: Int)
  | link
  | text_field
  | combo_box
  | checkbox
  | file_button
  | toggle_button
  | button
  | alert

// `is_on` means checked, pressed or visited, whichever suits the role.
pub data State {
  value: Text = "",
  is_on: Bool = false,
  is_required: Bool = false,
  error: Text? = none,
}

pub data Node { name: Text, role: Role, state: State = State {} }

// The three pieces are kept apart so that the page can show which is which. Any may be empty.
pub data Announcement { name: Text, role: Text, state: Text }

pub fn announce(node: Node) -> Announcement {
  claim result.name == node.name

  Announcement {
    name: node.name,
    role: role_words(node.role),
    state: state_words(node.role, node.state),
  }
}

pub fn Announcement.text(self) -> Text { join_spoken([@name, @role, @state]) }

pub fn role_words(role: Role) -> Text {
  match role {
    :text => "text"
    :heading(level) => "heading level {level}"
    :link => "link"
    :text_field => "edit"
    :combo_box => "combo box"
    :checkbox => "checkbox"
    :file_button | :button => "button"
    :toggle_button => "toggle button"
    :alert => "alert"
  }
}

fn state_words(role: Role, state: State) -> Text {
  required: Text = if state.is_required { "required" } else { "" }
  invalid: Text = if state.error is some(message) { "invalid entry: {message}" } else { "" }
  join_spoken([value_words(role, state), required, invalid])
}

fn value_words(role: Role, state: State) -> Text {
  match role {
    :checkbox => if state.is_on { "checked" } else { "not checked" }
    :toggle_button => if state.is_on { "pressed" } else { "not pressed" }
    :link if state.is_on => "visited"
    :text_field if state.value.is_empty() => "blank"
    :combo_box if state.value.is_empty() => "nothing selected"
    :file_button if state.value.is_empty() => "no file chosen"
    else => state.value
  }
}

fn join_spoken(pieces: [Text]) -> Text { pieces.filter(piece => not piece.is_empty()).join(", ") }

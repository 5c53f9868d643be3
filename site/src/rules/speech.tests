fn say(name: Str, role: Role, state: State = State {}) -> Text {
  announce(Node { name, role, state }).text()
}

test "the name comes first, then the role, then the state" {
  expect say("Receipt", :heading(2)) == "Receipt, heading level 2"
  expect say("Send", :button) == "Send, button"
  expect say("Town", :text_field, state: State { value: "York", is_required: true })
    == "Town, edit, York, required"
}

test "an element with no name is announced without one" {
  expect say("", :text_field) == "edit, blank"
  expect say("", :combo_box) == "combo box, nothing selected"
  expect say("", :file_button) == "button, no file chosen"
}

test "each role has its own word for being on" {
  on = State { is_on: true }
  expect say("Agree", :checkbox) == "Agree, checkbox, not checked"
  expect say("Agree", :checkbox, state: on) == "Agree, checkbox, checked"
  expect say("Euros", :toggle_button) == "Euros, toggle button, not pressed"
  expect say("Euros", :toggle_button, state: on) == "Euros, toggle button, pressed"
  expect say("Help", :link) == "Help, link"
  expect say("Help", :link, state: on) == "Help, link, visited"
}

test "an error comes last" {
  expect say("Age", :text_field, state: State { value: "x", error: "Use digits" })
    == "Age, edit, x, invalid entry: Use digits"
}

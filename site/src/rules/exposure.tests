fn hear(form: Form, part: Part, defect: Defect? = none) -> Text {
  planted: List<Barrier> = if defect is some(kind) { [Barrier { part, defect: kind }] } else { [] }
  announce(expose(form, planted, part)).text()
}

test "a missing label takes the name away" {
  expect hear(Form(), :amount) == "Amount, edit, blank, required"
  expect hear(Form(), each(Part.amount, Part.date), defect: :missing_label)
    == "edit, blank, required"
}

test "a silent error is on the screen, and isn't heard" {
  var form = Form()
  form.type_in(:amount, "£5")
  expect form.visible_error(:amount) == "Write it like 12.50"
  expect hear(form, :amount) == "Amount, edit, £5, required, invalid entry: Write it like 12.50"
  expect hear(form, :amount, defect: :silent_error) == "Amount, edit, £5, required"
}

test "a fake heading is plain text, and a vague link says nothing of where it goes" {
  expect hear(Form(), :details_heading, defect: :fake_heading) == "Your details, text"
  expect hear(Form(), :policy_link, defect: :vague_link) == "Click here, link"
}

test "a trap sounds like any other widget" {
  expect hear(Form(), :pounds, defect: :focus_trap) == "Pounds, toggle button, pressed"
}

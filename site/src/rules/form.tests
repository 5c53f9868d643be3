import ./samples { filled_form }

fn errors(form: Form) -> List<Part> {
  Part.all.filter(part => form.visible_error(part) is not none)
}

test "a blank form shows no errors until it's sent, and then one for each question" {
  var form = Form()
  expect errors(form).is_empty()
  form.activate(:send)
  expect errors(form)
    == [:full_name, :staff_number, :date, :category, :amount, :receipt, :declaration]
  expect not form.shows(:confirmation)
}

test "an answer is validated as soon as it's given" {
  var form = Form()
  form.type_in(:staff_number, "LF-20417")
  expect errors(form) == [:staff_number]
  form.type_in(:staff_number, " 20417 ")
  expect errors(form).is_empty()
}

test "a filled form is confirmed, until it's changed" {
  var form = filled_form()
  form.activate(:send)
  expect form.shows(:confirmation)
  form.activate(each(Part.euros, Part.declaration))
  expect not form.shows(:confirmation)
}

test "one bad answer stops the claim" {
  var form = filled_form()
  form.type_in(each(Part.full_name, Part.staff_number, Part.date, Part.amount), "  ")
  form.activate(:send)
  expect not form.is_confirmed
}

test "a choice undoes a confirmation only if it changes the answer" (option: Category) {
  var form = filled_form()
  form.activate(:send)
  form.choose(:category, option)
  expect form.answer(:category) == option.label and form.is_confirmed == (option == :travel)
}

test "in an older save, activating the combo box goes round its options" {
  var form = Form()
  for expected in ["Meals", "Hotel", "Travel", "Equipment", "Meals"] {
    form.activate(:category)
    expect form.answer(:category) == expected
  }
}

test "in an older save, activating the combo box undoes a confirmation" {
  var form = filled_form()
  form.activate(:send)
  expect form.shows(:confirmation)
  form.activate(:category)
  expect not form.shows(:confirmation)
}

test "each widget has one button pressed" (clicks: List<Part>, widget: Widget) {
  var form = Form()
  for part in clicks { form.activate(part) }
  latest = clicks.last_where(part => part.widget == widget) else widget.first
  expect Part.all.filter(part => part.widget == widget and form.is_on(part)) == [latest]
}

test "a date has to exist, with its day first" {
  expect read_date("4/1/2027") == time.Date.parse("2027-01-04")
  expect read_date(
    each("", "//", "4 January 2027", "29/02/2027", "01/13/2027", "4/1/27", "2027/01/04")
  ) is none
}

test "an amount is above zero, with at most two decimals" {
  expect ["48.60", "48.6", "48", ".05"].map(read_pence) == [4860, 4860, 4800, 5]
  expect read_pence(
    each("", ".", "£48.60", "48,60", "0.00", "-1", "1.234", "1.2.", "99999999999999999999")
  ) is none
}

test "no error names its question" {
  for part in Part.all {
    message = problem_with(part, "") else continue
    expect not message.lower_ascii().contains(part.label.lower_ascii())
  }
}

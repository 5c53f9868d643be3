import ./samples { filled_form }

test "a claim matches the papers however it's spelled" {
  var form = filled_form()
  expect mistakes_in(form).is_empty()
  form.type_in(:full_name, "robin okafor")
  form.type_in(:date, "4/1/2027")
  form.type_in(:amount, "48.6")
  expect mistakes_in(form).is_empty()
}

test "each wrong detail is named" {
  var form = filled_form()
  form.type_in(:date, "01/04/2027")
  form.activate(:euros)
  expect mistakes_in(form) == ["date", "currency"]
  expect mistakes_in(Form()) == ["name", "staff number", "date", "category", "amount"]
}

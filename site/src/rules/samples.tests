import ./form { Form }

// A form that's filled in from the papers, and hasn't been sent.
pub fn filled_form() -> Form {
  var form = Form()
  form.type_in(:full_name, "Robin Okafor")
  form.type_in(:staff_number, "20417")
  form.type_in(:date, "04/01/2027")
  form.choose(:category, :travel)
  form.type_in(:amount, "48.60")
  form.activate(:receipt)
  form.activate(:declaration)
  form
}

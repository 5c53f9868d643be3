// The badge and the ticket that the tester has to make a claim from.
import unicode
import ./form { Form, read_date, read_pence }

pub const claimant = "Robin Okafor"
pub const badge_digits = "20417"
pub const ticket_date = "4 January 2027"
pub const ticket_total = "48.60"

// The form accepts any claim that's well formed, so this lists where one differs from the papers.
pub fn mistakes_in(form: Form) -> List<Text> {
  var mistakes = List<Text>()
  if unicode.name_key(form.answer(:full_name)) != unicode.name_key(claimant) {
    mistakes.push("name")
  }

  if form.answer(:staff_number) != badge_digits { mistakes.push("staff number") }
  if read_date(form.answer(:date)) != read_date("04/01/2027") { mistakes.push("date") }
  if form.answer(:category) != "Travel" { mistakes.push("category") }
  if read_pence(form.answer(:amount)) != read_pence(ticket_total) { mistakes.push("amount") }
  if form.pressed_in(:currency) != :pounds { mistakes.push("currency") }
  mistakes
}

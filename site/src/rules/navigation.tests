import ./barriers { FormNumber, Level, plant }

const currency_trap: List<Barrier> = [Barrier { part: :pounds, defect: :focus_trap }]

fn walk(
  planted: [Barrier],
  from: Part,
  stride: Stride,
  direction: Direction,
  moves: Int,
) -> List<Part> {
  var stops = List<Part>()
  for _ in 0..moves {
    stops.push(destination(Form(), planted, stops.last() else from, stride, direction))
  }

  stops
}

test "each stride stops at its own kind of part, and wraps around" {
  expect walk([], :title, :line, :forward, 2) == [:introduction, :policy_link]
  expect walk([], :title, :tab_stop, :forward, 4)
    == [:policy_link, :full_name, :staff_number, :pay_with_salary]
  expect walk([], :dollars, :field, :forward, 2) == [:receipt, :updates_by_email]
  expect walk([], :title, :link, :forward, 3) == [:policy_link, :lost_receipt_link, :policy_link]
  expect walk([], :full_name, :heading, :backward, 3) == [:details_heading, :title, :send_heading]
}

// The claims about moves take these stops as given.
test "a round of the form meets each heading, field and tab stop" {
  expect walk([], :title, :heading, :forward, 5)
    == [:details_heading, :expense_heading, :receipt_heading, :send_heading, :title]

  tab_stops: List<Part> = [
    :policy_link, :full_name, :staff_number, :pay_with_salary, :pay_by_transfer, :date, :category,
    :amount, :pounds, :euros, :dollars, :receipt, :lost_receipt_link, :updates_by_email,
    :updates_by_text, :no_updates, :declaration, :send,
  ]
  expect walk([], :send, :tab_stop, :forward, 18) == tab_stops
  expect walk([], :send, :field, :forward, 16)
    == tab_stops.filter(part => part is not :policy_link | :lost_receipt_link)
}

test "the confirmation can't be reached before the claim is sent" {
  expect walk([], :send, :line, :forward, 1) == [:title]
}

test "moving by heading skips a fake one" {
  planted = [Barrier { part: :details_heading, defect: :fake_heading }]
  expect walk(planted, :title, :heading, :forward, 1) == [:expense_heading]
}

test "a trap lets the cursor in from either side, and not out" {
  expect walk(currency_trap, :amount, :tab_stop, :forward, 4)
    == [:pounds, :euros, :dollars, :pounds]
  expect walk(currency_trap, :receipt, :field, :backward, 4)
    == [:dollars, :euros, :pounds, :dollars]
  expect walk(currency_trap, :euros, each(Stride.heading, Stride.link), :forward, 1) == [:euros]
}

test "a lift ends just past the widget" {
  expect [Part.pay_with_salary, :euros, :no_updates, :send].map(landing_after)
    == [:expense_heading, :receipt_heading, :declaration, :title]
}

test "every control can be reached without a lift, one way or the other" (
  level: Level,
  number: FormNumber,
) {
  planted = plant(level, number)
  reached =
    walk(planted, :title, :field, :forward, 20) + walk(planted, :title, :field, :backward, 20)
  expect Part.all.all(part => reached.has(part) == part.is_control())
}

import ./barriers { FormNumber, Level, plant }
import ./exercise { Exercise }

fn heard_at(part: Part, planted: List<Barrier> = []) -> Text {
  place_as_heard(planted, part, 7).text()
}

test "a place has the element, its section and the transcript's number for the step" {
  expect heard_at(:amount) == "Amount, under The expense (step 8)"
  expect heard_at(:date_hint) == "Day, month and year, like 31/01/2027, under The expense (step 8)"
  expect heard_at(:dollars) == "Dollars, under The expense (step 8)"
  expect heard_at(:confirmation) == "Your claim has been sent, under Check and send (step 8)"
}

test "a section's heading and what's above the first are under the title, which is under nothing" {
  expect heard_at(:title) == "New expense claim (step 8)"
  expect heard_at(:policy_link) == "Read the expenses policy, under New expense claim (step 8)"
  expect heard_at(:send_heading) == "Check and send, under New expense claim (step 8)"
}

test "an element with a missing label is called by its role" {
  (part, place) = each(
    (Part.amount, "Unnamed edit, under The expense (step 8)"),
    (Part.category, "Unnamed combo box, under The expense (step 8)"),
    (Part.receipt, "Unnamed button, under Proof of purchase (step 8)"),
    (Part.declaration, "Unnamed checkbox, under Check and send (step 8)"),
  )
  expect heard_at(part, planted: [Barrier { part, defect: :missing_label }]) == place
}

test "a vague link is called by its vague words" {
  planted: List<Barrier> = [Barrier { part: :lost_receipt_link, defect: :vague_link }]
  expect heard_at(:lost_receipt_link, planted: planted)
    == "Click here, under Proof of purchase (step 8)"
}

test "a fake heading is plain text in the section before it, which runs on" {
  second: List<Barrier> = [Barrier { part: :expense_heading, defect: :fake_heading }]
  expect heard_at(:expense_heading, planted: second) == "The expense, under Your details (step 8)"
  expect heard_at(:amount, planted: second) == "Amount, under Your details (step 8)"
  expect heard_at(:receipt, planted: second) == "Attach receipt, under Proof of purchase (step 8)"

  first: List<Barrier> = [Barrier { part: :details_heading, defect: :fake_heading }]
  expect heard_at(:full_name, planted: first) == "Full name, under New expense claim (step 8)"
}

test "on the screen, a fake heading is a section's heading like any other" {
  planted: List<Barrier> = [Barrier { part: :expense_heading, defect: :fake_heading }]
  expect place_as_seen(planted, :expense_heading, 0).text()
    == "The expense, under New expense claim (step 1)"
  expect place_as_seen(planted, :amount, 0).text() == "Amount, under The expense (step 1)"
}

// The model is a tester who reads down the form, and knows only the lines that they hear.
test "every place can be worked out by ear" (level: Level, number: FormNumber) {
  planted = plant(level, number)
  var exercise = Exercise(planted.filter(barrier => barrier.defect != :focus_trap))
  var section: Text = "New expense claim"
  for step in 0..Part.all.size - 1 {
    line = copy exercise.now().heard
    called = if line.name == "" { "Unnamed {line.role}" } else { line.name }
    under: Text = match line.role {
      "heading level 1" => ""
      "heading level 2" => ", under New expense claim"
      else => ", under {section}"
    }

    expect place_as_heard(planted, exercise.now().part, step).text()
      == "{called}{under} (step {step + 1})"
    if line.role == "heading level 2" { section = line.name }
    exercise.apply(:perform(:move(:line, :forward)))
  }
}

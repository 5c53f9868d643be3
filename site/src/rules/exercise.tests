import ./barriers { FormNumber, Level, plant }
import ./papers { mistakes_in }

// Goes down the form a line at a time, and takes a lift out of any trap on the way.
fn go_to(edit exercise: Exercise, part: Part) {
  while exercise.now().part != part {
    is_trapped = trap_around(exercise.planted, exercise.now().part) is not none
    exercise.apply(:perform(if is_trapped { :lift } else { :move(:line, :forward) }))
  }
}

fn do_at(edit exercise: Exercise, part: Part, gesture: Gesture) {
  go_to(edit exercise, part)
  exercise.apply(:perform(gesture))
}

fn send_claim(edit exercise: Exercise, amount: Str) {
  do_at(edit exercise, :full_name, :type_in("Robin Okafor"))
  do_at(edit exercise, :staff_number, :type_in("20417"))
  do_at(edit exercise, :date, :type_in("04/01/2027"))
  do_at(edit exercise, :category, :choose(:travel))
  do_at(edit exercise, :amount, :type_in(amount))
  for part in [Part.receipt, :declaration, :send] { do_at(edit exercise, part, :activate) }
}

test "the task can be done on every form" (level: Level, number: FormNumber) {
  var exercise = Exercise(plant(level, number))
  send_claim(edit exercise, "48.60")
  expect exercise.now().heard.text() == "Your claim has been sent, alert"
  expect exercise.sent_form() is some(form) and mistakes_in(form).is_empty()
}

test "a refused claim goes to the first error that can be heard" {
  var exercise = Exercise([Barrier { part: :staff_number, defect: :silent_error }])
  do_at(edit exercise, :full_name, :type_in("Robin Okafor"))
  do_at(edit exercise, :send, :activate)
  expect exercise.now().part == :date
}

test "a claim that's refused for a silent error seems to do nothing" {
  var exercise = Exercise([Barrier { part: :amount, defect: :silent_error }])
  send_claim(edit exercise, "£48.60")
  expect exercise.now().heard.text() == "Send claim, button"
  expect exercise.sent_form() is none
}

test "a report is about its step's part, and isn't filed twice" {
  var exercise = Exercise([])
  do_at(edit exercise, :policy_link, :listen)
  exercise.apply(:report(1, :fake_heading, " odd "))
  exercise.apply(:report(2, :vague_link, ""))
  exercise.apply(:report(3, :vague_link, "the same link again"))
  expect exercise.findings.map(finding => finding.part) == [:introduction, :policy_link]
  expect exercise.findings[0].note == "odd"
  exercise.apply(:withdraw(0))
  expect exercise.findings.map(finding => finding.heard) == ["Read the expenses policy, link"]
}

test "a missing label is only said if it was typed" (number: FormNumber, gestures: List<Gesture>) {
  var exercise = Exercise(plant(:full_audit, number))
  do_at(edit exercise, :send, :activate)
  send_claim(edit exercise, "")
  for gesture in gestures { exercise.apply(:perform(gesture)) }
  for barrier in exercise.planted {
    if barrier.defect != :missing_label { continue }
    label = barrier.part.label
    for step in exercise.steps {
      expect step.heard.text().contains(label) == step.form.answer(step.part).contains(label)
    }
  }
}

test "the way out works after any commands" (number: FormNumber, commands: List<Command>) {
  var exercise = Exercise(plant(:full_audit, number))
  for command in commands { exercise.apply(command) }
  exercise.apply(:finish)
  expect exercise.is_over
}

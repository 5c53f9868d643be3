test "a form has its level's defects, each on a different part that suits it" (
  level: Level,
  number: FormNumber,
) {
  planted = plant(level, number)
  expect planted.map(barrier => Int(barrier.defect)).sorted()
    == level.defects().map(defect => Int(defect)).sorted()
  expect planted.all(barrier => barrier.defect.suits(barrier.part))
  for i in 1..planted.size { expect Int(planted[i - 1].part) < Int(planted[i].part) }
}

test "the levels have none, three and six barriers" {
  expect Level.all.map(level => plant(level, 1).size) == [0, 3, 6]
}

test "every place for a barrier gets used by some form" {
  var seen = Set<Barrier>()
  for number in 1..=100 {
    for barrier in plant(:full_audit, number) { _ = seen.add(barrier) }
  }

  // There are seven questions, three formatted fields, three widgets, two links and four sections.
  expect seen.size == 7 + 3 + 3 + 2 + 4
}

// The claims on `plant` say nothing of a call that runs out of room.
test "there's room for the barriers on every form" {
  for level in Level.all {
    for number in 1..=9999 { expect plant(level, number).size == level.defects().size }
  }
}

// Teams share these numbers, and a saved exercise is played again on the form that its number
// gives.
test "a form number keeps its barriers" {
  expect plant(:full_audit, 2).map(barrier => (barrier.part, barrier.defect)) == [
    (:full_name, :missing_label),
    (:staff_number, :silent_error),
    (:date, :missing_label),
    (:pounds, :focus_trap),
    (:lost_receipt_link, :vague_link),
    (:send_heading, :fake_heading),
  ]
}

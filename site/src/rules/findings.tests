import ./barriers { FormNumber, plant }

const two_barriers: List<Barrier> = [
  Barrier { part: :date, defect: :silent_error },
  Barrier { part: :pounds, defect: :focus_trap },
]

test "a finding needs both the right part and the right defect" {
  findings = [
    Finding { part: :date, defect: :missing_label },
    Finding { part: :send, defect: :silent_error },
    Finding { part: :date, defect: :silent_error },
    Finding { part: :date, defect: :silent_error },
  ]
  expect mark(two_barriers, findings) == [:wrong_defect, :no_barrier, :credited, :repeated]
  expect score(two_barriers, findings) == Score { found: 1, planted: 2, false_alarms: 2 }
}

test "a trap earns credit once, from whichever of its buttons is reported first" {
  findings =
    [Part.euros, :pounds, :dollars, :no_updates].map(part => Finding { part, defect: :focus_trap })
  expect mark(two_barriers, findings) == [:credited, :repeated, :repeated, :no_barrier]
  expect mark(two_barriers, [Finding { part: :euros, defect: :missing_label }]) == [:wrong_defect]
}

test "the score counts the credited findings" (number: FormNumber, findings: List<Finding>) {
  planted = plant(:full_audit, number)
  expect score(planted, findings).found
    == mark(planted, findings).count(verdict => verdict == :credited)
}

test "reporting everything shows up as false alarms" {
  findings = Part.all.flat_map(part => Defect.all.map(defect => Finding { part, defect }))

  // Of the 28 parts times 5 defects, two are credited and two repeat the trap.
  expect score(two_barriers, findings) == Score { found: 2, planted: 2, false_alarms: 136 }
}

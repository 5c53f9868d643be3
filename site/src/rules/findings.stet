// What the tester reports, and how that's marked.
import ./barriers { Barrier, Defect }
import ./parts { Part }

// `heard` is how the tester knows the part, and is all that the page shows of it until the debrief.
pub data Finding { part: Part, defect: Defect, heard: Text = "", note: Text = "" }

pub type Verdict = credited | repeated | wrong_defect | no_barrier

// Returns the barrier that the finding says is there. A trap can be reported from any of its
// buttons, and all of those reports are about the one barrier.
pub fn Finding.subject(self) -> Barrier {
  claim result.defect == @defect
  claim if @defect == :focus_trap and @part.widget is some(widget) {
    result.part == widget.first
  } else {
    result.part == @part
  }

  part = if @defect == :focus_trap { @part.widget?.first else @part } else { @part }
  Barrier { part, defect: @defect }
}

// Returns a verdict for each finding, in order.
pub fn mark(planted: [Barrier], findings: [Finding]) -> List<Verdict> {
  claim result.size == findings.size

  // Credit goes to the first finding that has the right part and the right defect.
  claim every i in 0..findings.size {
    (result[i] == :credited)
      == (planted.has(findings[i].subject())
        and every earlier in 0..i { findings[earlier].subject() != findings[i].subject() })
  }

  // Nobody can raise their score by reporting a barrier again.
  claim every later in 0..findings.size {
    every earlier in 0..later {
      if result[earlier] == :credited and result[later] == :credited {
        findings[earlier].subject() != findings[later].subject()
      }
    }
  }

  List.filled_by(findings.size, i => verdict_on(findings[i].subject(), planted, findings[..i]))
}

fn verdict_on(subject: Barrier, planted: [Barrier], earlier: [Finding]) -> Verdict {
  if planted.has(subject) {
    if is_reported(subject, earlier) { :repeated } else { :credited }
  } else if planted.any(barrier => covers(barrier, subject.part)) {
    :wrong_defect
  } else {
    :no_barrier
  }
}

pub fn covers(barrier: Barrier, part: Part) -> Bool {
  Finding { part, defect: barrier.defect }.subject() == barrier
}

pub fn is_reported(barrier: Barrier, findings: [Finding]) -> Bool {
  findings.any(finding => finding.subject() == barrier)
}

pub data Score { found: Int, planted: Int, false_alarms: Int }

pub fn score(planted: [Barrier], findings: [Finding]) -> Score {
  claim 0 <= result.found <= result.planted and result.planted == planted.size
  claim (result.found == result.planted) == every barrier in planted {
    any finding in findings { finding.subject() == barrier }
  }

  Score {
    found: planted.count(barrier => is_reported(barrier, findings)),
    planted: planted.size,
    false_alarms: mark(planted, findings).count(verdict => verdict is :wrong_defect | :no_barrier),
  }
}

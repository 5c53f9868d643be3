// What the tester reports, and how that's marked.
import ./barriers { Barrier, Defect, are_apart }
import ./parts { Part }

// `heard` is what was said at the step that was reported. Until the debrief, the page shows the
// part only by that line and its place.
pub data Finding { part: Part, defect: Defect, step: Int = 0, heard: Text = "", note: Text = "" }

pub type Verdict = credited | repeated | wrong_defect | no_barrier

// Returns the barrier that the finding says is there. A trap can be reported from any of its
// buttons, and all of those reports are about the one barrier.
pub fn Finding.subject(self) -> Barrier {
  claim result.defect == @defect
  claim if @defect == :focus_trap and @part.widget is some(widget) {
    result.part == widget.first
  } else {
    result.part == @part
  }

  part = if @defect == :focus_trap { @part.widget?.first else @part } else { @part }
  Barrier { part, defect: @defect }
}

// Returns a verdict for each finding, in order.
pub fn mark(planted: [Barrier], findings: [Finding]) -> List<Verdict> {
  claim result.size == findings.size

  // Credit goes to the first finding that has the right part and the right defect.
  claim every i in 0..findings.size {
    (result[i] == :credited)
      == (planted.has(findings[i].subject())
        and every earlier in 0..i { findings[earlier].subject() != findings[i].subject() })
  }

  // A true finding is never a false alarm, and a false one is told whether its part had a barrier.
  claim every i in 0..findings.size {
    if planted.has(findings[i].subject()) {
      result[i] is :credited | :repeated
    } else if any barrier in planted { covers(barrier, findings[i].subject().part) } {
      result[i] == :wrong_defect
    } else {
      result[i] == :no_barrier
    }
  }

  // Nobody can raise their score by reporting a barrier again.
  claim every later in 0..findings.size {
    every earlier in 0..later {
      if result[earlier] == :credited and result[later] == :credited {
        findings[earlier].subject() != findings[later].subject()
      }
    }
  }

  List.filled_by(findings.size, i => verdict_on(findings[i].subject(), planted, findings[..i]))
}

fn verdict_on(subject: Barrier, planted: [Barrier], earlier: [Finding]) -> Verdict {
  if planted.has(subject) {
    if is_reported(subject, earlier) { :repeated } else { :credited }
  } else if planted.any(barrier => covers(barrier, subject.part)) {
    :wrong_defect
  } else {
    :no_barrier
  }
}

pub fn covers(barrier: Barrier, part: Part) -> Bool {
  claim result
    == if barrier.defect == :focus_trap and part.widget is some(widget) {
      barrier.part == widget.first
    } else {
      barrier.part == part
    }

  Finding { part, defect: barrier.defect }.subject() == barrier
}

pub fn is_reported(barrier: Barrier, findings: [Finding]) -> Bool {
  findings.any(finding => finding.subject() == barrier)
}

pub data Score { found: Int, planted: Int, false_alarms: Int }

pub fn score(planted: [Barrier], findings: [Finding]) -> Score {
  claim 0 <= result.found <= result.planted and result.planted == planted.size
  claim (result.found == result.planted) == every barrier in planted {
    any finding in findings { finding.subject() == barrier }
  }

  // The totals agree with the verdicts.
  claim if are_apart(planted) {
    result.found == mark(planted, findings).count(verdict => verdict == :credited)
  }

  claim result.false_alarms == findings.count(finding => not planted.has(finding.subject()))

  proof credits_match_barriers(planted, findings, findings.size)
  Score {
    found: planted.count(barrier => is_reported(barrier, findings)),
    planted: planted.size,
    false_alarms: mark(planted, findings).count(verdict => verdict is :wrong_defect | :no_barrier),
  }
}

// The first `count` findings earn one credit for each barrier that they report.
proof fn credits_match_barriers(planted: [Barrier], findings: [Finding], count: Int) {
  require 0 <= count <= findings.size
  claim if are_apart(planted) {
    planted.count(barrier => is_reported(barrier, findings[..count]))
      == mark(planted, findings)[..count].count(verdict => verdict == :credited)
  }

  if count == 0 or not are_apart(planted) { return }
  credits_match_barriers(planted, findings, count - 1)
  one_more_finding(planted, findings, count - 1)
  subject = findings[count - 1].subject()
  prove planted.count(barrier => barrier == subject)
    <= planted.count(barrier => barrier.part == subject.part)
}

// A finding adds its own barrier to those that are reported, and no other.
proof fn one_more_finding(planted: [Barrier], findings: [Finding], at: Int) {
  require 0 <= at < findings.size

  spec subject = findings[at].subject()
  claim planted.count(barrier => is_reported(barrier, findings[..at + 1]))
    == planted.count(barrier => is_reported(barrier, findings[..at]))
      + if is_reported(subject, findings[..at]) {
        0
      } else {
        planted.count(barrier => barrier == subject)
      }

  if planted.size > 0 { one_more_finding(planted[1..], findings, at) }
}

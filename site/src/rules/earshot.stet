// All that the page is told of an exercise while its form is hidden. Keep Part, Form and Barrier
// out of these types, so that no view has a clue to give away.
import ./barriers { Defect }
import ./exercise { Exercise }
import ./speech { Announcement, Node, announce }

// A finding as the tester knows it, which is by the line that they reported.
pub data Filed { step: Int, defect: Defect, heard: Text, note: Text }

pub data Earshot {
  transcript: List<Announcement>,
  node: Node,
  findings: List<Filed>,
  is_sent: Bool,
}

pub fn earshot_of(exercise: Exercise) -> Earshot {
  claim result.transcript == exercise.steps.map(step => step.heard)
  claim result.transcript.last() == announce(result.node)
  claim result.is_sent == any step in exercise.steps { step.form.is_confirmed }

  // A finding holds only a line of the transcript, and what the tester said of it.
  claim result.findings.size == exercise.findings.size
  claim every i, finding in exercise.findings {
    heard = result.transcript[finding.step].text()
    result.findings[i]
      == Filed { step: finding.step, defect: finding.defect, heard, note: finding.note }
  }

  // A panic here would take the way out off the screen.
  claim never panics

  Earshot {
    transcript: exercise.steps.map(step => step.heard),
    node: exercise.node(),
    findings: exercise.findings.map(finding => Filed {
      step: finding.step,
      defect: finding.defect,
      heard: finding.heard,
      note: finding.note,
    }),
    is_sent: exercise.sent_form() is not none,
  }
}

// All that the page is told of an exercise while its form is hidden. Keep Part, Form and Barrier
// out of these types, so that no view has a clue to give away.
import ./barriers { Barrier, Defect }
import ./elements { Listing, listing_of }
import ./exercise { Command, Exercise }
import ./places { Place, place_as_heard }
import ./speech { Announcement, Node, announce }

// A finding as the tester knows it, which is by the line that they reported.
pub data Filed { step: Int, defect: Defect, place: Place, heard: Text, note: Text }

pub data Earshot {
  transcript: List<Announcement>,
  node: Node,
  listing: Listing,
  findings: List<Filed>,
  is_sent: Bool,
}

pub fn earshot_of(exercise: Exercise) -> Earshot {
  claim result.transcript == exercise.steps.map(step => step.heard)
  claim result.transcript.last() == announce(result.node)
  claim result.is_sent == any step in exercise.steps { step.form.is_confirmed }

  // The elements list has only lines that walking the form would give now.
  claim result.listing == listing_of(exercise.now().form, exercise.planted)

  // A finding holds only a line of the transcript, that line's place, and what the tester said of
  // it.
  claim result.findings.size == exercise.findings.size
  claim every i, finding in exercise.findings {
    heard = result.transcript[finding.step].text()
    place_at(exercise, finding.step) is some(place)
      and result.findings[i]
        == Filed { step: finding.step, defect: finding.defect, place, heard, note: finding.note }
  }

  // A panic here would take the way out off the screen.
  claim never panics

  Earshot {
    transcript: exercise.steps.map(step => step.heard),
    node: exercise.node(),
    listing: listing_of(exercise.now().form, exercise.planted),
    findings: exercise.findings.map(finding => Filed {
      step: finding.step,
      defect: finding.defect,
      place: place_as_heard(exercise.planted, finding.part, finding.step),
      heard: finding.heard,
      note: finding.note,
    }),
    is_sent: exercise.sent_form() is not none,
  }
}

// Returns the place of one line of the transcript. An Earshot doesn't have them all, since it's
// made afresh at every key.
pub fn place_at(exercise: Exercise, step: Int) -> Place? {
  claim if exercise.steps.get(step) is some(line) {
    result == place_as_heard(exercise.planted, line.part, step)
  } else {
    result is none
  }

  place_as_heard(exercise.planted, try exercise.steps.get(step)?.part, step)
}

pub fn Earshot.latest_step(self) -> Int { @transcript.size - 1 }

// Returns the latest step, if its line has an error.
pub fn Earshot.error_step(self) -> Int? {
  if @node.state.error is none { none } else { @latest_step() }
}

// An error is noticed as its field is left exactly when it's showing and isn't a silent one.
pub proof fn only_a_silent_error_is_passed_over(exercise: Exercise) {
  spec now = exercise.now()
  spec is_silent = exercise.planted.has(Barrier { part: now.part, defect: :silent_error })
  claim if is_silent or now.form.visible_error(now.part) is none {
    earshot_of(exercise).error_step() is none
  } else {
    earshot_of(exercise).error_step() == exercise.steps.size - 1
  }
}

// Nothing that the tester does later changes a line's place, so nor does it change a finding's.
pub proof fn a_place_stays_the_same(exercise: Exercise, command: Command, step: Int) {
  require 0 <= step < exercise.steps.size
  claim place_at(after(exercise, command), step) == place_at(exercise, step)
}

// Only the claim above calls this. A spec function couldn't count on `apply` to return.
fn after(take exercise: Exercise, command: Command) -> Exercise {
  exercise.apply(command)
  exercise
}

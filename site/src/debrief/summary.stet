// The sentences that sum an exercise up.
import ../rules/exercise { Exercise }
import ../rules/findings { Score }
import ../rules/papers

pub fn headline(score: Score) -> Text {
  if score.planted == 0 { return "This form had no barriers" }
  if score.found < score.planted { return "You found {score.found} of {score.planted} barriers" }
  if score.false_alarms == 0 { return "A clean sweep: all {score.planted} barriers found" }
  "You found all {score.planted} barriers, with {score.false_alarms.with_noun("false alarm", "false alarms")}"
}

pub fn claim_outcome(exercise: Exercise) -> Text {
  form = exercise.sent_form() else return "Not sent"
  mistakes = papers.mistakes_in(form)
  if mistakes.is_empty() { "Sent correctly" } else { "Sent with the wrong {mistakes.join(", ")}" }
}

// What there is to learn from each planted barrier.
import ../rules/barriers { Barrier, Defect }
import ../rules/exercise { Exercise }
import ../rules/exposure { expose }
import ../rules/form { Form }
import ../rules/speech { announce }

// A trap is called by its whole row of buttons.
pub fn label_of(barrier: Barrier) -> Text { barrier.part.widget?.title else barrier.part.label }

// Returns what the reader says with the barrier there, and with it mended. A trap sounds the same
// either way, so it has none.
pub fn before_and_after(barrier: Barrier) -> (Text, Text)? {
  var form = Form()
  if barrier.defect == :silent_error { form.activate(:send) }
  broken = announce(expose(form, [barrier], barrier.part)).text()
  mended = announce(expose(form, [], barrier.part)).text()
  if broken == mended { none } else { (broken, mended) }
}

// Tells a test from a guess, for the one kind of barrier that has to be set off.
pub fn trigger_note(barrier: Barrier, exercise: Exercise) -> Text? {
  if barrier.defect != :silent_error { return none }
  match exercise.first_error_at(barrier.part) {
    some(step) => "You set it off at step {step + 1}."
    none => "You never set it off. It takes a bad answer, or Send with the field blank."
  }
}

pub table criterion(defect: Defect) -> Str {
  :missing_label => "WCAG 4.1.2 Name, Role, Value"
  :silent_error  => "WCAG 1.3.1 Info and Relationships, 3.3.1 Error Identification, and 4.1.3 Status Messages"
  :focus_trap    => "WCAG 2.1.2 No Keyboard Trap"
  :vague_link    => "WCAG 2.4.4 Link Purpose"
  :fake_heading  => "WCAG 1.3.1 Info and Relationships"
}

pub table remedy(defect: Defect) -> Str {
  :missing_label => "The label is only painted beside the control. Tie the two together with a <label>."
  :silent_error  => "The field turns red and a message is drawn, but the reader is told of neither. Set aria-invalid, attach the message, and move the focus there."
  :focus_trap    => "These buttons pull the focus back whenever it leaves. Let it move on at either end."
  :vague_link    => "Someone who moves by link hears only its words. Have them say where it goes."
  :fake_heading  => "It's only large, bold text. Make it an <h2>, so that people can jump to its section."
}

// The words that the page uses for the rules' cases.
import ./rules/barriers { Defect, Level }
import ./session { Assignment }

pub fn assignment_title(assignment: Assignment) -> Text {
  "{level_title(assignment.level)}, form {assignment.number}"
}

pub table level_title(level: Level) -> Str {
  :warm_up     => "Warm-up"
  :first_audit => "First audit"
  :full_audit  => "Full audit"
}

pub table level_summary(level: Level) -> Str {
  :warm_up     => "No barriers. Learn how a good form sounds."
  :first_audit => "A missing label, a silent error and a focus trap."
  :full_audit  => "Six barriers, in links and headings too."
}

pub table defect_title(defect: Defect) -> Str {
  :missing_label => "Missing label"
  :silent_error  => "Silent error"
  :focus_trap    => "Focus trap"
  :vague_link    => "Vague link"
  :fake_heading  => "Fake heading"
}

pub table defect_symptom(defect: Defect) -> Str {
  :missing_label => "A control is announced with no name."
  :silent_error  => "A field refuses a bad answer without saying so. Report the field, not the Send button."
  :focus_trap    => "You can move into a group of controls, but not out of it."
  :vague_link    => "A link's name doesn't say where it goes."
  :fake_heading  => "A section's title is read as plain text, so H skips it."
}

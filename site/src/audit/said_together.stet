// What's said together with the latest line: before it, the error of a field that was just left,
// and after it, the name of a new mode. Neither is saved, since a reload gives only the current
// element.

// This is the step of an answer that had an error, if the latest gesture moved on as it was handed
// in.
var error_left: Int? = none

// This is the latest step when the mode last changed, unless there has been a gesture since.
var mode_changed_at: Int? = none

// Each gesture replaces what was being said. `error_step` is the step of an error to say first.
pub fn start_afresh(error_step: Int? = none) {
  @error_left = error_step
  @mode_changed_at = none
}

pub fn add_mode_name(latest: Int) { @mode_changed_at = latest }

// The lines from this step to the latest are said together, until the next announcement.
pub fn first_step(latest: Int) -> Int {
  if @error_left == latest - 1 { latest - 1 } else { latest }
}

pub fn has_mode_name(latest: Int) -> Bool { @mode_changed_at == latest }

// The page's state: the form that's being tested, and the exercise so far.
import json { Json }
import ./rules/barriers { Defect, FormNumber, Level, are_apart, plant }
import ./rules/earshot { Earshot, earshot_of, place_at }
import ./rules/exercise { Command, Exercise }
import ./rules/places { Place }
import ./tab_storage

// A panic in a handler undoes its command, even if that was the way out.
must only panic explicitly

pub data Assignment { level: Level, number: FormNumber }
Assignment is Json

// This is all that's saved. A reload plays the tester's commands again, so it's held to the same
// rules. A journal is set aside while the tester has left its debrief for the briefing.
pub data Journal { assignment: Assignment, commands: List<Command>, is_set_aside: Bool = false }
Journal is Json { is_saved = true }

// The exercise is what comes of playing the journal.
pub data Run { journal: Journal, exercise: Exercise }

pub type Stage = briefing(has_debrief: Bool) | audit(Assignment, Earshot) | debrief(Run)

// This is none until an exercise starts. It holds the hidden form, so other files see only `stage`.
var run: Run? = resume()
pub live stage = stage_of(@run)

// Returns none unless an exercise is under way.
pub fn earshot() -> Earshot? {
  if @stage is :audit(_, heard) { heard } else { none }
}

fn stage_of(current: Run?) -> Stage {
  // No view is given an exercise that's still under way.
  claim if result is :debrief(shown) { shown.exercise.is_over and current == shown }

  // One that's over is shown or offered, and is never under way again. Nothing else is offered.
  claim if current is some(played) and played.exercise.is_over {
    if played.journal.is_set_aside { result is :briefing(true) } else { result is :debrief(_) }
  } else {
    result is not :briefing(true)
  }

  claim if result is :audit(_, earshot) {
    current is some(played) and earshot == earshot_of(played.exercise)
  }

  match current {
    none => :briefing(has_debrief: false)
    some(played) if not played.exercise.is_over =>
      :audit(played.journal.assignment, earshot_of(played.exercise))
    some(played) if played.journal.is_set_aside => :briefing(has_debrief: true)
    some(played) => :debrief(played)
  }
}

pub fn has_reported(step: Int, defect: Defect) -> Bool {
  @run is some(run) and run.exercise.has_reported(step, defect)
}

pub fn place_of_line(step: Int) -> Place? { place_at(try @run?.exercise, step) }

pub fn start(assignment: Assignment) {
  @run = play(Journal { assignment, commands: [] })
  save()
}

pub fn apply(command: Command) {
  claim before Exercise.apply(_, given) { given == command }
  claim Exercise.apply.calls.size == if old @run is none { 0 } else { 1 }

  if edit @run is some(run) {
    run.exercise.apply(command)
    run.journal.commands.push(command)
  }

  save()
}

// These two change only the screen, so they can't reopen an exercise or touch a finding.
pub fn go_to_briefing() {
  claim if old @run is some(was) {
    identical(@run, some(Run { ..was, journal: Journal { ..was.journal, is_set_aside: true } }))
  }

  set_aside(true)
}

pub fn go_back_to_debrief() {
  claim if old @run is some(was) {
    identical(@run, some(Run { ..was, journal: Journal { ..was.journal, is_set_aside: false } }))
  }

  set_aside(false)
}

fn set_aside(is_set_aside: Bool) {
  if edit @run is some(run) { run.journal.is_set_aside = is_set_aside }

  // If this can't be saved, a reload opens on the other screen, which is better than losing the
  // report.
  _ = try_to_save()
}

fn play(take journal: Journal) -> Run {
  // A reload neither ends an exercise nor reopens one.
  claim result.exercise.is_over == journal.commands.has(:finish)

  // The claims about the score and about missing labels rely on these.
  claim are_apart(result.exercise.planted)
  claim every barrier in result.exercise.planted { barrier.defect.suits(barrier.part) }

  var exercise = Exercise(plant(journal.assignment.level, journal.assignment.number))
  for command in journal.commands { exercise.apply(command) }

  Run { journal, exercise }
}

fn resume() -> Run? { play(try json.try_decode<Journal>(try tab_storage.journal)) }

// Takes up whatever has been saved while the page was away, and returns false if nothing has. The
// page then keeps its own exercise, which may be one that couldn't be saved.
pub fn resume_if_changed() -> Bool {
  if not tab_storage.read_again() { return false }
  @run = resume()
  true
}

// The exercise goes on if it can't be saved, but a reload mustn't bring back an older stage of it.
fn save() {
  if not try_to_save() { _ = tab_storage.write(none) }
}

fn try_to_save() -> Bool {
  @run is some(run) and tab_storage.write(json.encode(run.journal))
}

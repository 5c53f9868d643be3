// The page's state: the form that's being tested, and the exercise so far.
import json { Json }
import ./rules/barriers { Defect, FormNumber, Level, are_apart, plant }
import ./rules/earshot { Earshot, earshot_of }
import ./rules/exercise { Command, Exercise }

// A panic in a handler undoes its command, even if that was the way out.
must only panic explicitly

const journal_key = "exercise"

pub data Assignment { level: Level, number: FormNumber }
Assignment is Json

// Only the tester's commands are saved. A reload plays them again, so it's held to the same rules.
data Journal { assignment: Assignment, commands: List<Command> }
Journal is Json { is_saved = true }

pub data Run { assignment: Assignment, commands: List<Command>, exercise: Exercise }

pub type Stage = briefing | audit(Assignment, Earshot) | debrief(Run)

// This is none at the briefing. It holds the hidden form, so other files see only `stage`.
var run: Run? = resume()
pub live stage = stage_of(@run)

fn stage_of(current: Run?) -> Stage {
  // No view is given an exercise that's still under way.
  claim if result is :debrief(shown) { shown.exercise.is_over }
  claim if current is some(played) and played.exercise.is_over { result is :debrief(_) }
  claim if result is :audit(_, earshot) {
    current is some(played) and earshot == earshot_of(played.exercise)
  }

  match current {
    none => :briefing
    some(played) if played.exercise.is_over => :debrief(played)
    some(played) => :audit(played.assignment, earshot_of(played.exercise))
  }
}

pub fn has_reported(step: Int, defect: Defect) -> Bool {
  @run is some(run) and run.exercise.has_reported(step, defect)
}

pub fn start(assignment: Assignment) {
  @run = play(Journal { assignment, commands: [] })
  save()
}

pub fn apply(command: Command) {
  claim before Exercise.apply(_, given) { given == command }
  claim Exercise.apply.calls.size == if old @run is none { 0 } else { 1 }

  if edit @run is some(run) {
    run.exercise.apply(command)
    run.commands.push(command)
  }

  save()
}

pub fn go_to_briefing() {
  @run = none
  forget()
}

fn play(journal: Journal) -> Run {
  // A reload neither ends an exercise nor reopens one.
  claim result.exercise.is_over == journal.commands.has(:finish)

  // The claims about the score and about missing labels rely on these.
  claim are_apart(result.exercise.planted)
  claim every barrier in result.exercise.planted { barrier.defect.suits(barrier.part) }

  var exercise = Exercise(plant(journal.assignment.level, journal.assignment.number))
  for command in journal.commands { exercise.apply(command) }

  Run { assignment: journal.assignment, commands: journal.commands, exercise }
}

fn resume() -> Run? {
  saved = try Storage.get(:tab, journal_key)
  play(try json.try_decode<Journal>(saved))
}

// The exercise goes on if it can't be saved, but a reload mustn't bring back an older stage of it.
fn save() {
  current = @run else return
  journal = Journal { assignment: current.assignment, commands: current.commands }
  if not Storage.set(:tab, journal_key, json.encode(journal)) { forget() }
}

fn forget() { _ = Storage.set(:tab, journal_key, none) }

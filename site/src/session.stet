// The page's state: the form that's being tested, and the exercise so far.
import ./rules/barriers { FormNumber, Level, plant }
import ./rules/exercise { Command, Exercise }

pub data Assignment { level: Level, number: FormNumber }
pub data Run { assignment: Assignment, exercise: Exercise }

// This is none at the briefing.
pub var run: Run? = none

pub fn start(assignment: Assignment) {
  @run = Run { assignment, exercise: Exercise(plant(assignment.level, assignment.number)) }
}

pub fn apply(command: Command) {
  if edit @run is some(run) { run.exercise.apply(command) }
}

pub fn go_to_briefing() { @run = none }

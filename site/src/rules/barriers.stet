// The defects that a form can have, and how they're planted in it.
import json { Json }
import random
import ./parts { Part, Widget }

pub type Defect = missing_label | silent_error | focus_trap | vague_link | fake_heading
Defect is Json

// A trap holds a whole widget, and is planted on that widget's first part.
pub data Barrier { part: Part, defect: Defect }

pub type Level = warm_up | first_audit | full_audit
Level is Json

// A level and a number always give the same form, so that a team can compare notes.
pub type FormNumber = Int where 1 <= it <= 9999, "Use a number from 1 to 9999."

pub fn Level.defects(self) -> List<Defect> {
  match self {
    :warm_up => []
    :first_audit => [:silent_error, :missing_label, :focus_trap]
    :full_audit => [
      :silent_error, :missing_label, :missing_label, :focus_trap, :vague_link, :fake_heading,
    ]
  }
}

pub fn Defect.suits(self, part: Part) -> Bool {
  match self {
    :missing_label => part.is_question()
    // The papers give these three in a format that the form refuses, so a tester meets the error.
    :silent_error => part is :staff_number | :date | :amount
    :focus_trap => part.widget is some(widget) and widget.first == part
    :vague_link => part.role == :link
    :fake_heading => part.role == :heading(2)
  }
}

// No barrier shares its part with another, which could mask it or double its credit.
pub spec fn are_apart(barriers: [Barrier]) -> Bool {
  every part: Part { barriers.count(barrier => barrier.part == part) <= 1 }
}

pub fn plant(level: Level, number: FormNumber) -> List<Barrier> {
  claim is_permutation(result.map(barrier => barrier.defect), level.defects())
  claim every barrier in result { barrier.defect.suits(barrier.part) }
  claim are_apart(result)

  var rng = random.stream(number, Int(level))
  var planted = List<Barrier>()
  for defect in level.defects() {
    free = Part.all.filter(part => defect.suits(part) and planted.all(other => other.part != part))
    part = rng.choice(free) else panic("the form has no room for another {defect.name}")
    planted.push(Barrier { part, defect })
  }

  planted.sorted_by(barrier => Int(barrier.part))
}

// Where a finding is, in words that someone else could find it by.
import ./barriers { Barrier }
import ./elements { parts_in }
import ./exposure { expose, name_of, role_of, visible_label }
import ./form { Form }
import ./navigation { stops_at }
import ./parts { Part }
import ./speech { Role, role_words }

// `name` is empty if the element has none, and `step` counts from 0.
pub data Place { name: Text, role: Role, heading: Text?, step: Int }

pub fn Place.text(self) -> Text {
  called = if @name.is_empty() { "Unnamed {role_words(@role)}" } else { @name }
  under: Text = if @heading is some(heading) { ", under {heading}" } else { "" }
  "{called}{under} (step {@step + 1})"
}

// This goes by what the reader is told, so it's safe to show while the form is hidden.
pub fn place_as_heard(planted: [Barrier], part: Part, step: Int) -> Place {
  claim result.step == step

  // Whatever has been answered, it has the name and the role that the reader would give.
  claim every form: Form {
    node = expose(form, planted, part)
    result.name == node.name and result.role == node.role
  }

  claim result.heading == heading_over(planted, part).map(heading => name_of(planted, heading))

  Place {
    name: name_of(planted, part),
    role: role_of(planted, part),
    heading: heading_over(planted, part).map(heading => name_of(planted, heading)),
    step,
  }
}

// This is for the debrief, when every label and heading can be seen. A vague link is just as vague
// on the screen.
pub fn place_as_seen(planted: [Barrier], part: Part, step: Int) -> Place {
  Place { ..place_as_heard([], part, step), name: visible_label(planted, part) }
}

// A fake heading is plain text to the reader, so it starts no section.
fn heading_over(planted: [Barrier], part: Part) -> Part? {
  claim (result is none) == (part == :title)
  claim if role_of(planted, part) == :heading(2) { result == :title }

  // Anything else is under the nearest heading above it that H stops at.
  claim if result is some(heading) {
    Int(heading) < Int(part) and stops_at(:heading, planted, heading) or heading == :title
  }

  claim every other: Part {
    if Int(other) < Int(part)
        and stops_at(:heading, planted, other)
        and not stops_at(:heading, planted, part) {
      result is some(heading) and Int(other) <= Int(heading)
    }
  }

  if part == :title { return none }
  if is_heading(planted, part) { return :title }
  Part.all.last_where(other => Int(other) < Int(part) and is_heading(planted, other)) else :title
}

fn is_heading(planted: [Barrier], part: Part) -> Bool { role_of(planted, part) is :heading(_) }

// A place has no hidden name, and no heading that the elements list doesn't have.
pub proof fn a_place_gives_no_clue(form: Form, planted: [Barrier], part: Part, step: Int) {
  require every barrier in planted { barrier.defect.suits(barrier.part) }

  spec place = place_as_heard(planted, part, step)
  claim if planted.has(Barrier { part, defect: :missing_label }) { place.name == "" }
  claim if planted.has(Barrier { part, defect: :vague_link }) {
    not place.name.contains(part.label)
  }

  claim if place.heading is some(words) {
    any heading: Part {
      parts_in(:headings, form, planted).has(heading)
        and words == expose(form, planted, heading).name
    }
  }
}

// A place is the same wherever the traps and the silent errors are.
pub proof fn no_trap_or_error_shows_in_a_place(a: [Barrier], b: [Barrier], part: Part, step: Int) {
  require every barrier: Barrier {
    barrier.defect is :focus_trap | :silent_error or a.has(barrier) == b.has(barrier)
  }

  claim place_as_heard(a, part, step) == place_as_heard(b, part, step)
}

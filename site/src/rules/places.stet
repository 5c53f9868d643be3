// Where a finding is, in words that someone else could find it by.
import ./barriers { Barrier }
import ./exposure { name_of, role_of, visible_label }
import ./parts { Part }
import ./speech { Role, role_words }

// `name` is empty if the element has none, and `step` counts from 0.
pub data Place { name: Text, role: Role, heading: Text?, step: Int }

pub fn Place.text(self) -> Text {
  called = if @name.is_empty() { "Unnamed {role_words(@role)}" } else { @name }
  under: Text = if @heading is some(heading) { ", under {heading}" } else { "" }
  "{called}{under} (step {@step + 1})"
}

// This goes by what the reader is told, so it's safe to show while the form is hidden.
pub fn place_as_heard(planted: [Barrier], part: Part, step: Int) -> Place {
  Place {
    name: name_of(planted, part),
    role: role_of(planted, part),
    heading: heading_over(planted, part).map(heading => name_of(planted, heading)),
    step,
  }
}

// This is for the debrief, when every label and heading can be seen. A vague link is just as vague
// on the screen.
pub fn place_as_seen(planted: [Barrier], part: Part, step: Int) -> Place {
  Place { ..place_as_heard([], part, step), name: visible_label(planted, part) }
}

// A fake heading is plain text to the reader, so it starts no section.
fn heading_over(planted: [Barrier], part: Part) -> Part? {
  if part == :title { return none }
  if is_heading(planted, part) { return :title }
  Part.all.last_where(other => Int(other) < Int(part) and is_heading(planted, other)) else :title
}

fn is_heading(planted: [Barrier], part: Part) -> Bool { role_of(planted, part) is :heading(_) }

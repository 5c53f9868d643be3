// Where the reader's cursor goes. Every move wraps around the form, so it always ends on a part,
// and the reader never has to say anything but what that part is.
import json { Json }
import ./barriers { Barrier }
import ./exposure { role_of }
import ./form { Form }
import ./parts { Part, Widget }

pub type Stride = line | tab_stop | heading | field | link
Stride is Json

pub type Direction = forward | backward
Direction is Json

// Returns the widget that the part is in, if that's a trap.
pub fn trap_around(planted: [Barrier], part: Part) -> Widget? {
  claim every widget: Widget {
    (result == widget)
      == (part.widget == widget
        and planted.has(Barrier { part: widget.first, defect: :focus_trap }))
  }

  widget = try part.widget
  if planted.has(Barrier { part: widget.first, defect: :focus_trap }) { widget } else { none }
}

// With nowhere to go, the cursor stays where it is.
pub fn destination(
  form: Form,
  planted: [Barrier],
  from: Part,
  stride: Stride,
  direction: Direction,
) -> Part {
  claim result == from or (form.shows(result) and stops_at(stride, planted, result))
  claim if trap_around(planted, from) is some(widget) { result.widget == widget }

  // It goes to the nearest match, and only a trap keeps it from one.
  claim every other: Part {
    is_in_reach = if trap_around(planted, from) is some(widget) {
      other.widget == widget
    } else {
      true
    }

    if other != from and is_in_reach and form.shows(other) and stops_at(stride, planted, other) {
      result != from and lines_apart(from, result, direction) <= lines_apart(from, other, direction)
    }
  }

  trap = trap_around(planted, from)
  for distance in 1..Part.all.size {
    offset = if direction == :forward { distance } else { -distance }
    part = Part.all[(Int(from) + offset).floor_mod(Part.all.size)]
    is_in_reach = trap is none or part.widget == trap
    if is_in_reach and form.shows(part) and stops_at(stride, planted, part) { return part }
  }

  from
}

// How many lines there are to go in that direction, round the end of the form if need be.
spec fn lines_apart(from: Part, to: Part, direction: Direction) -> Int {
  ahead = if direction == :forward { Int(to) - Int(from) } else { Int(from) - Int(to) }
  if ahead < 0 { ahead + Part.all.size } else { ahead }
}

// Where a tester who asks for a lift is put down: on the next part that's in no widget. It doesn't
// look at the barriers, so asking can't reveal one.
pub fn landing_after(from: Part) -> Part {
  claim result.widget is none and result != :confirmation

  // It passes over only a widget's buttons or the confirmation, so it costs the tester no question.
  claim result != from
  claim every other: Part {
    if 0 < lines_apart(from, other, :forward) < lines_apart(from, result, :forward) {
      (other.widget is not none and not other.is_question()) or other == :confirmation
    }
  }

  for part in Part.all {
    if Int(part) > Int(from) and part.widget is none and part != :confirmation { return part }
  }

  :title
}

pub fn stops_at(stride: Stride, planted: [Barrier], part: Part) -> Bool {
  role = role_of(planted, part)
  match stride {
    :line => true
    :tab_stop => part.is_control() or role == :link
    :heading => role is :heading(_)
    :field => part.is_control()
    :link => role == :link
  }
}

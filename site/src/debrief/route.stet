// Turns an exercise's steps into lines to draw.
import ../rules/exercise { Gesture, Step }
import ../rules/parts { Part }
import ./layout { area_of }

pub table Travel | label: Str {
  by_line        | "By line"
  by_field       | "By field or Tab"
  by_heading     | "By heading"
  by_link        | "By link"
  by_list        | "By list"
  carried        | "Lifted, or moved by the form"
}

pub data Leg { from: Part, to: Part, travel: Travel }

// Returns each leg with the number of times that it was taken, in the order of first use.
pub fn legs(steps: [Step]) -> Map<Leg, Int> {
  var times = Map<Leg, Int>()
  for i in 1..steps.size {
    leg = Leg { from: steps[i - 1].part, to: steps[i].part, travel: travel_of(steps[i].gesture) }
    if leg.from != leg.to { times.get_or_insert(leg, 0) += 1 }
  }

  times
}

table travel_of(gesture: Gesture) -> Travel {
  :move(:line, _)    => :by_line
  :move(:heading, _) => :by_heading
  :move(:link, _)    => :by_link
  :move(_, _)        => :by_field
  :jump(_)           => :by_list
  else               => :carried
}

// The route touches a part at its right edge, clear of its words.
pub fn stop_at(part: Part) -> (Int, Int) { (area_of(part).right(), area_of(part).middle()) }

const widest_bow = 70

// A leg bows to its own left, so that the way there and the way back don't hide each other.
pub fn Leg.path(self) -> Text {
  (from_x, from_y) = stop_at(@from)
  (to_x, to_y) = stop_at(@to)
  bend_x = (from_x + to_x) / 2 + ((to_y - from_y) / 3).clamp(-widest_bow, widest_bow)
  bend_y = (from_y + to_y) / 2 + ((from_x - to_x) / 2).clamp(-widest_bow, widest_bow)
  "M {from_x} {from_y} Q {bend_x} {bend_y} {to_x} {to_y}"
}

// How the hidden form behaves for someone who can see it. Barriers change none of this. They only
// change what reaches the screen reader, and where its cursor can go.
import json { Json }
import time
import unicode
import ./parts { Part, Widget }

// These are the options of the form's one combo box.
pub table Category | label: Str {
  meals            | "Meals"
  hotel            | "Hotel"
  travel           | "Travel"
  equipment        | "Equipment"
}

Category is Json

const receipt_file = "rail-ticket.jpg"
const ticked = "yes"

pub type Form {
  answers: Map<Part, Text> = Map(),
  pressed: Map<Widget, Part> = Map(),
  visited: Set<Part> = Set(),
  // A question shows no error until it has been answered, or the form has been sent.
  validated: Set<Part> = Set(),
  pub readonly is_confirmed: Bool = false,
}

pub fn Form.new() -> Form { Form {} }

pub fn Form.answer(self, part: Part) -> Text { @answers.get(part) else "" }

pub fn Form.pressed_in(self, widget: Widget) -> Part { @pressed.get(widget) else widget.first }

pub fn Form.is_on(self, part: Part) -> Bool {
  if part.widget is some(widget) { return @pressed_in(widget) == part }
  if part.role == :checkbox { @answer(part) == ticked } else { @visited.has(part) }
}

pub fn Form.shows(self, part: Part) -> Bool { part != :confirmation or @is_confirmed }

// The message that's printed in red under a question.
pub fn Form.visible_error(self, part: Part) -> Text? {
  // It's about that question's own answer, and no other.
  claim result is none or result == problem_with(part, @answer(part))

  if @validated.has(part) { problem_with(part, @answer(part)) } else { none }
}

pub fn Form.type_in(edit self, part: Part, text: Str) {
  if part.role == :text_field { @set_answer(part, unicode.trim(text)) }
}

pub fn Form.choose(edit self, part: Part, option: Category) {
  if part.role == :combo_box and @answer(part) != option.label { @set_answer(part, option.label) }
}

// Does what a click on the part would do.
pub fn Form.activate(edit self, part: Part) {
  match part.role {
    :link => _ = @visited.add(part)
    // Only an older save asks for this. The reader uses `choose`.
    :combo_box => @set_answer(part, category_after(@answer(part)).label)
    :checkbox => @set_answer(part, if @is_on(part) { "" } else { ticked })
    :file_button => @set_answer(part, receipt_file)
    :toggle_button => @press(part)
    :button => @send()
    :text | :heading(_) | :text_field | :alert => return
  }
}

fn Form.set_answer(edit self, part: Part, answer: Str) {
  @answers[part] = answer
  _ = @validated.add(part)
  @is_confirmed = false
}

fn Form.press(edit self, part: Part) {
  widget = part.widget else return
  @pressed[widget] = part
  @is_confirmed = false
}

fn Form.send(edit self) {
  @validated = Set.of(Part.all)
  @is_confirmed = Part.all.all(part => problem_with(part, @answer(part)) is none)
}

pub fn category_named(label: Str) -> Category? {
  Category.all.first_where(category => category.label == label)
}

// Enter once stepped through the options, and exercises that were saved then still play that way.
fn category_after(current: Str) -> Category {
  category = category_named(current) else return Category.all[0]
  Category.all[(Int(category) + 1) % Category.all.size]
}

// No message names its question, since that would give a missing label away.
fn problem_with(part: Part, answer: Str) -> Text? {
  claim if result is some(message) {
    every other: Part { not message.contains(other.label) }
  }

  match part {
    :full_name if answer.is_empty() => "Tell us who you are"
    :staff_number if answer.size != 5 or not is_digits(answer) => "Use exactly five digits"
    :date if read_date(answer) is none => "Write it like 31/01/2027"
    :category if answer.is_empty() => "Choose an option"
    :amount if read_pence(answer) is none => "Write it like 12.50"
    :receipt if answer.is_empty() => "Choose a file"
    :declaration if answer.is_empty() => "Tick this box to go on"
    else => none
  }
}

fn is_digits(text: Str) -> Bool { text.bytes.all(byte => byte.is_digit()) }

// Reads a day, a month and a year, as in 31/01/2027 or 1/2/2027.
pub fn read_date(text: Str) -> time.Date? {
  [day, month, year] = text.split('/').list() else return none
  time.Date.parse("{year}-{month.pad_start(2, fill: '0')}-{day.pad_start(2, fill: '0')}")
}

// Reads a sum above zero, as in 12, 12.5 or 12.50.
pub fn read_pence(text: Str) -> Int? {
  (pounds, after_point) = text.cut('.')
  fraction = after_point else ""
  if fraction.size > 2 { return none }
  pence = try "{pounds}{fraction.pad_end(2, fill: '0')}".parse_digits(10)
  if pence > 0 { pence } else { none }
}

// One run through a form: where the tester has been, what they heard and what they reported.
import json { Json }
import ./barriers { Barrier, Defect }
import ./elements { Row, jump_destination }
import ./exposure { expose }
import ./findings { Finding }
import ./form { Category, Form }
import ./navigation { Direction, Stride, destination, landing_after, trap_around }
import ./parts { Part, Widget }
import ./speech { Announcement, Node, State, announce }

// These are the things that can be done in the reader. Each one gets one announcement.
pub type Gesture =
  | listen
  | move(Stride, Direction)
  | activate
  | type_in(Text)
  | lift
  | choose(Category)
  | jump(Row)

Gesture is Json

// A report names a step and not a part, since a step is all that the tester can point at. Steps
// count from 0 in the code, and from 1 only in the words that the tester reads.
pub type Command =
  | perform(Gesture)
  | report(step: Int, defect: Defect, note: Text)
  | withdraw(finding: Int)
  | finish

Command is Json

// `part` and `form` are as the gesture left them. The debrief replays the run from these.
pub data Step { gesture: Gesture, part: Part, form: Form, heard: Announcement }

pub type Exercise {
  pub readonly planted: List<Barrier>,
  pub readonly steps: List<Step>,
  pub readonly findings: List<Finding> = [],
  pub readonly is_over: Bool = false,
}
  claim @steps.size > 0
  // Each announcement comes from the name, role and state of the part that the cursor was on.
  claim every step in @steps {
    step.heard == announce(expose(step.form, @planted, step.part))
  }
  // The cursor is only ever on a part that's showing, so nobody hears of a claim that wasn't sent.
  claim every step in @steps { step.part != :confirmation or step.form.is_confirmed }
  // A finding is about the part at one of the steps, and quotes just what was heard there.
  claim every finding in @findings {
    @steps.get(finding.step) is some(step)
      and finding.part == step.part
      and finding.heard == step.heard.text()
  }
  // No part is on file twice for the same defect.
  claim every later in 0..@findings.size {
    every earlier in 0..later {
      @findings[earlier].part != @findings[later].part
        or @findings[earlier].defect != @findings[later].defect
    }
  }
  // Once the answers have been shown, nothing can be added or taken back.
  claim every pub method {
    if old @is_over { identical(self, old self) }
  }
  claim every method { identical(@planted, old @planted) }

pub fn Exercise.new(take planted: List<Barrier>) -> Exercise {
  claim result.planted == planted and result.findings.is_empty() and not result.is_over

  first = step_to(:title, Form(), planted, :listen)
  Exercise { planted, steps: [first] }
}

pub fn Exercise.now(self) -> read Step {
  claim @steps.last() == result

  @steps[@steps.size - 1]
}

// Returns the name, role and state of the cursor's part. While the form is hidden, the page may
// know only these and the part's place.
pub fn Exercise.node(self) -> Node {
  claim announce(result) == @now().heard

  expose(@now().form, @planted, @now().part)
}

// Returns the form as it was when it was last accepted.
pub fn Exercise.sent_form(self) -> Form? { @steps.last_where(step => step.form.is_confirmed)?.form }

// Returns the first step after which the part's error was showing on the form, heard or not.
pub fn Exercise.first_error_at(self, part: Part) -> Int? {
  claim if result is some(first) {
    @steps.get(first) is some(step) and step.form.visible_error(part) is not none
  }

  claim every at, step in @steps {
    if step.form.visible_error(part) is not none { result is some(first) and first <= at }
  }

  @steps.find_where(step => step.form.visible_error(part) is not none)
}

pub fn Exercise.apply(edit self, command: Command) {
  // The way out works wherever the cursor is, and costs the tester nothing that they've done.
  claim if command == :finish {
    @is_over and identical(@findings, old @findings) and identical(@steps, old @steps)
  }

  // Nothing else ends the exercise.
  claim if command != :finish { @is_over == old @is_over }

  // A gesture adds one step to the route, and costs no finding.
  claim if command is :perform(gesture) and not old @is_over {
    identical(@steps, old @steps + [step_after(old @now(), @planted, gesture)])
      and identical(@findings, old @findings)
  }

  // Nothing else changes the route, so nor does it move the cursor or change the form.
  claim if command is not :perform(_) { identical(@steps, old @steps) }

  // After a lift, the exercise goes on outside any trap.
  claim if command == :perform(:lift) and not old @is_over {
    not @is_over and trap_around(@planted, @now().part) is none
  }

  // A report adds one finding, for the part that was heard at its step and the defect that was
  // chosen. It adds none if that's on file already or there's no such step.
  claim if command is :report(at, defect, note) and not old @is_over {
    if @steps.get(at) is some(step) and not old @has_reported(at, defect) {
      own = Finding {
        part: step.part,
        defect,
        step: at,
        heard: step.heard.text(),
        note: note.trim(),
      }

      identical(@findings, old @findings + [own])
    } else {
      identical(@findings, old @findings)
    }
  }

  // A withdrawal takes out the finding that was asked for, and leaves the rest in order.
  claim if command is :withdraw(at) and not old @is_over {
    if 0 <= at < old @findings.size {
      identical(@findings, (old @findings)[..at] + (old @findings)[at + 1..])
    } else {
      identical(@findings, old @findings)
    }
  }

  claim never panics
  claim terminates

  if @is_over { return }
  match command {
    :perform(gesture) => @steps.push(step_after(@now(), @planted, gesture))
    :report(step, defect, note) => @report(step, defect, note)
    :withdraw(at) => if 0 <= at < @findings.size { _ = @findings.remove(at) }
    :finish => @is_over = true
  }
}

// This compares only what the tester did, so that refusing a duplicate gives nothing away.
pub fn Exercise.has_reported(self, step: Int, defect: Defect) -> Bool {
  claim result
    == (0 <= step < @steps.size and any finding in @findings {
      finding.part == @steps[step].part and finding.defect == defect
    })

  part = @steps.get(step)?.part else return false
  @findings.any(finding => finding.part == part and finding.defect == defect)
}

fn Exercise.report(edit self, at: Int, defect: Defect, note: Str) {
  step = @steps.get(at) else return
  if @has_reported(at, defect) { return }
  @findings.push(Finding {
    part: step.part,
    defect,
    step: at,
    heard: step.heard.text(),
    note: note.trim(),
  })
}

pub fn step_after(previous: Step, planted: [Barrier], gesture: Gesture) -> Step {
  claim result.gesture == gesture

  // Only typing, choosing and activating change the form, so a lift costs no answer.
  claim if gesture is :listen | :move(_, _) | :jump(_) | :lift {
    identical(result.form, previous.form)
  }

  // Those three change no answer or switch but the one at the cursor.
  claim every other: Part {
    other == previous.part or result.form.answer(other) == previous.form.answer(other)
  }

  claim every widget: Widget {
    previous.part.widget == widget
      or result.form.pressed_in(widget) == previous.form.pressed_in(widget)
  }

  claim result.part == match gesture {
    :move(stride, direction) =>
      destination(previous.form, planted, previous.part, stride, direction)
    :jump(row) => jump_destination(previous.form, planted, previous.part, row)
    :lift => landing_after(previous.part)
    :activate if previous.part == :send => focus_after_sending(result.form, planted)
    else => previous.part
  }

  var form = previous.form, part = previous.part
  match gesture {
    :listen => {}
    :move(stride, direction) => part = destination(form, planted, part, stride, direction)
    :jump(row) => part = jump_destination(form, planted, part, row)
    :type_in(text) => form.type_in(part, text)
    :choose(option) => form.choose(part, option)
    :lift => part = landing_after(part)
    :activate => {
      form.activate(part)
      if part == :send { part = focus_after_sending(form, planted) }
    }
  }

  step_to(part, form, planted, gesture)
}

// A silent error doesn't draw the focus, so if it's the only one, the button seems to do nothing.
fn focus_after_sending(form: Form, planted: [Barrier]) -> Part {
  claim (result == :confirmation) == form.is_confirmed
  claim result is :send | :confirmation
    or not planted.has(Barrier { part: result, defect: :silent_error })

  // A refused claim goes to the first error that can be heard.
  claim result is :send | :confirmation or form.visible_error(result) is not none
  claim every part: Part {
    if not form.is_confirmed and expose(form, planted, part).state.error is not none {
      Int(result) <= Int(part)
    }
  }

  if form.is_confirmed { return :confirmation }
  Part.all.first_where(part => expose(form, planted, part).state.error is not none) else :send
}

fn step_to(part: Part, take form: Form, planted: [Barrier], gesture: Gesture) -> Step {
  heard = announce(expose(form, planted, part))
  Step { gesture, part, form, heard }
}

// Whatever is typed in a field with a silent error, its line differs only in that value, and a move
// from there leads to the same announcement.
pub proof fn leaving_a_silent_error_gives_nothing_away(
  at: Step,
  planted: [Barrier],
  a: Text,
  b: Text,
  stride: Stride,
  direction: Direction,
) {
  require at.part.role == :text_field
  require planted.has(Barrier { part: at.part, defect: :silent_error })

  spec typed_a = step_after(at, planted, :type_in(a))
  spec typed_b = step_after(at, planted, :type_in(b))
  spec node_a = expose(typed_a.form, planted, at.part)
  spec node_b = expose(typed_b.form, planted, at.part)
  claim node_a == Node { ..node_b, state: State { ..node_b.state, value: node_a.state.value } }

  spec left_a = step_after(typed_a, planted, :move(stride, direction))
  spec left_b = step_after(typed_b, planted, :move(stride, direction))
  claim left_a.part == left_b.part
  claim left_a.part == at.part or left_a.heard == left_b.heard
}

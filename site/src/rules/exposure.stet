// What the form tells a screen reader about each part, as a browser's accessibility tree would.
// This is the only way from the form to an announcement.
import ./barriers { Barrier, Defect }
import ./form { Form }
import ./parts { Part }
import ./speech { Node, Role, State, announce }

const vague_link_text = "Click here"

pub fn expose(form: Form, planted: [Barrier], part: Part) -> Node {
  claim if planted.has(Barrier { part, defect: :missing_label }) { result.name == "" }
  claim if planted.has(Barrier { part, defect: :silent_error }) { result.state.error is none }
  claim if planted.has(Barrier { part, defect: :fake_heading }) { result.role == :text }
  claim if planted.has(Barrier { part, defect: :vague_link }) {
    (result.name == "" or result.name == vague_link_text) and not result.name.contains(part.label)
  }

  // Nothing is hidden but by its own defect, or a tester's true report would be marked as wrong.
  claim result.name == part.label
    or planted.has(Barrier { part, defect: :missing_label })
    or planted.has(Barrier { part, defect: :vague_link })
  claim result.name != "" or planted.has(Barrier { part, defect: :missing_label })
  claim result.role == part.role or planted.has(Barrier { part, defect: :fake_heading })
  claim result.state.error == form.visible_error(part)
    or planted.has(Barrier { part, defect: :silent_error })

  // A value is only ever the answer that was given, so a hidden label can't come out that way.
  claim result.state.value == "" or result.state.value == form.answer(part)

  Node {
    name: name_of(planted, part),
    role: role_of(planted, part),
    state: State {
      value: if part.role == :checkbox { "" } else { form.answer(part) },
      is_on: form.is_on(part),
      is_required: part.is_question(),
      error: if has_defect(planted, part, :silent_error) { none } else { form.visible_error(part) },
    },
  }
}

pub fn role_of(planted: [Barrier], part: Part) -> Role {
  if has_defect(planted, part, :fake_heading) { :text } else { part.role }
}

pub fn name_of(planted: [Barrier], part: Part) -> Text {
  if has_defect(planted, part, :missing_label) { "" } else { visible_label(planted, part) }
}

// A vague link is just as vague on the screen.
pub fn visible_label(planted: [Barrier], part: Part) -> Text {
  if has_defect(planted, part, :vague_link) { vague_link_text } else { part.label }
}

fn has_defect(planted: [Barrier], part: Part, defect: Defect) -> Bool {
  planted.has(Barrier { part, defect })
}

// Nothing elsewhere on the form changes what's said of a part, and nor does its own red message
// when that's silent.
pub proof fn nothing_else_is_heard(a: Form, b: Form, planted: [Barrier], part: Part) {
  require a.answer(part) == b.answer(part) and a.is_on(part) == b.is_on(part)
  require a.visible_error(part) == b.visible_error(part)
    or planted.has(Barrier { part, defect: :silent_error })
  claim announce(expose(a, planted, part)) == announce(expose(b, planted, part))
}

// A part sounds the same whatever is planted on other parts, and whether or not it's in a trap.
pub proof fn no_other_barrier_is_heard(form: Form, a: [Barrier], b: [Barrier], part: Part) {
  require every defect: Defect {
    defect == :focus_trap or a.has(Barrier { part, defect }) == b.has(Barrier { part, defect })
  }

  claim announce(expose(form, a, part)) == announce(expose(form, b, part))
}

// Two questions of one kind that have lost their labels can be told apart only by their state.
pub proof fn unlabeled_questions_sound_alike(form: Form, planted: [Barrier], a: Part, b: Part) {
  require every barrier in planted { barrier.defect.suits(barrier.part) }
  require planted.has(Barrier { part: a, defect: :missing_label })
  require planted.has(Barrier { part: b, defect: :missing_label })
  require a.is_question() and a.role == b.role
  require form.answer(a) == form.answer(b) and form.visible_error(a) == form.visible_error(b)
  claim announce(expose(form, planted, a)) == announce(expose(form, planted, b))
}

// The planted barriers, as cards beside the form and as numbered pins on it.
import ../rules/barriers { Barrier }
import ../rules/exercise { Exercise }
import ../rules/findings { covers, is_reported }
import ../wording
import ./layout { area_of }
import ./lessons

// `on.show` is sent the step at which the tester first came to a barrier.
pub view BarrierList(exercise: Exercise, on.show: Int) {
  <section class="barriers" aria-labelledby="barriers-title">
    <h2 id="barriers-title">"What was planted"</h2>
    if exercise.planted.is_empty() {
      <p>
        "Nothing. Every control had a name, every error was spoken, and nothing held on to you. Remember how that sounded, and try an audit next."
      </p>
    }
    for at, barrier in exercise.planted key at {
      is_found = is_reported(barrier, exercise.findings)
      <article class.found={is_found}>
        <header>
          <span class="numeral">"{at + 1}"</span>
          <h3>"{wording.defect_title(barrier.defect)}: {lessons.label_of(barrier)}"</h3>
          <span class="badge" class.success={is_found} class.danger={not is_found}>
            if is_found { "Found" } else { "Missed" }
          </span>
        </header>
        <Lesson barrier={barrier}/>
        if lessons.trigger_note(barrier, exercise) is some(note) { <p class="trigger">{note}</p> }
        if exercise.steps.find_where(step => covers(barrier, step.part)) is some(step) {
          <button class="link visit" on.click={on.show(step)}>
            "Show step {step + 1}, your first visit"
          </button>
        } else {
          <p class="muted visit">"Your route never touched it."</p>
        }
      </article>
    }
  </section>
}

view Lesson(barrier: Barrier) {
  if lessons.before_and_after(barrier) is some((broken, mended)) {
    <dl>
      <dt>"It says"</dt>
      <dd class="quote">{broken}</dd>
      <dt>"Mended"</dt>
      <dd class="quote mended">{mended}</dd>
    </dl>
  }
  <p>{lessons.remedy(barrier.defect)} <small>{lessons.criterion(barrier.defect)}</small></p>
}

pub view BarrierPins(exercise: Exercise) {
  for at, barrier in exercise.planted key at {
    area = area_of(barrier.part)
    <g
      class="pin"
      class.found={is_reported(barrier, exercise.findings)}
      transform="translate({area.x - 21} {area.middle()})"
    >
      <circle r="13"/>
      <text>"{at + 1}"</text>
    </g>
  }
}

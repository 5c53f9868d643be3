// The first screen, which explains the exercise and starts one.
import icons { Icon }
import ./audit/caption { Caption }
import ./rules/barriers { FormNumber, Level }
import ./rules/speech { Node, State, announce }
import ./session { Assignment }
import ./wording

pub view Briefing(has_debrief: Bool) {
  <main class="briefing">
    <header>
      <p class="eyebrow">"Keyboard practice for accessibility testers"</p>
      <h1 tabindex="-1" autofocus>"Testing Without the Screen"</h1>
      <p class="lead">
        "There's an expense form behind this page, and you don't get to see it. Claim for a train "
        "ticket with only a pretend screen reader, and report what gets in your way. Then the "
        "lights come on, and you see where you went."
      </p>
      <p class="about-hints muted">
        "A field's hint is a line of its own, and only the arrows reach it. That isn't a barrier here."
      </p>
      if has_debrief {
        <button class="back" on.click={session.go_back_to_debrief()}>
          <Icon name={icons.arrow_left}/> "Back to your last debrief"
        </button>
      }
    </header>
    <Sample/>
    <Guide/>
    <Setup/>
  </main>
}

view Sample() {
  var has_label = true
  live node = Node {
    name: if @has_label { "Postcode" } else { "" },
    role: :text_field,
    state: State { is_required: true },
  }

  <section class="sample" aria-label="An example">
    <div class="seen">
      <p class="eyebrow">"On the screen"</p>
      <strong>"Postcode *"</strong>
      <div class="box"></div>
    </div>
    <div class="heard">
      <p class="eyebrow">"All that you get"</p>
      <Caption heard={announce(@node)}/>
      <label>
        <input type="checkbox" role="switch" checked={edit @has_label}/>
        "The label is tied to its field"
      </label>
    </div>
  </section>
}

view Guide() {
  <dl class="guide">
    <div>
      <dt>"Browse mode"</dt>
      <dd>
        "This is for moving about. The arrows read each line, and "
        <kbd>"H"</kbd> ", " <kbd>"F"</kbd> " and " <kbd>"K"</kbd>
        " skip to a heading, a field or a link."
      </dd>
    </div>
    <div>
      <dt>"Focus mode"</dt>
      <dd>
        "This is for answering, so letters type or choose an option. "
        <kbd>"Tab"</kbd> " to a text field or a combo box, or press " <kbd>"Enter"</kbd>
        " on one. " <kbd>"Enter"</kbd> " takes you back to browse mode."
      </dd>
    </div>
    <div>
      <dt>"The elements list"</dt>
      <dd>
        "In browse mode, " <kbd>"L"</kbd>
        " lists the headings, links and fields. Look through them with the arrows, and press "
        <kbd>"Enter"</kbd> " to go to one."
      </dd>
    </div>
  </dl>
}

view Setup() {
  var level = Level.first_audit
  var number = FormNumber.of(1 + Random.below(9999))

  <form
    class="setup"
    on.submit={session.start(Assignment { level: @level, number: @number else return })}
  >
    <fieldset>
      <legend class="eyebrow">"Choose an exercise"</legend>
      for choice in Level.all {
        <label class="choice">
          <input type="radio" name="level" checked={@level == choice} on.change={@level = choice}/>
          <span>
            <strong>{wording.level_title(choice)}</strong> <small>
              {wording.level_summary(choice)}
            </small>
          </span>
        </label>
      }
    </fieldset>
    <div class="start">
      <button class="primary">"Start the exercise" <Icon name={icons.arrow_right}/></button>
      <label>"Form number" <input inputmode="numeric" required value={edit @number}/></label>
      <p class="muted">
        "The number decides where the barriers are. Share it to give your team the same form."
      </p>
    </div>
  </form>
}

// The screen on which the exercise is done.
import ../session { Run }
import ../wording
import ./keypad { Keypad }
import ./reader { Reader }

pub view Audit(run: Run) {
  <main class="audit">
    <header>
      <h1>"Testing Without the Screen"</h1>
      <p class="muted">
        "{wording.level_title(run.assignment.level)}, form {run.assignment.number}"
      </p>
    </header>
    <div class="console">
      <Reader transcript={run.exercise.steps.map(step => step.heard)}/>
      <Keypad/>
    </div>
  </main>
}

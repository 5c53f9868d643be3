// The screen on which the exercise is done.
import ../session { Run }
import ../wording
import ./keypad { Keypad }
import ./reader { Reader }
import ./task { TaskCard }

pub view Audit(run: Run) {
  <main class="audit">
    <header>
      <h1>"Testing Without the Screen"</h1>
      <p class="muted">
        "{wording.level_title(run.assignment.level)}, form {run.assignment.number}"
      </p>
    </header>
    <TaskCard is_sent={run.exercise.sent_form() is not none}/>
    <div class="console">
      <Reader
        transcript={run.exercise.steps.map(step => step.heard)}
        role={run.exercise.node().role}
      />
      <Keypad/>
    </div>
  </main>
}

// The screen on which the exercise is done.
import ../session { Run }
import ../wording
import ./controls
import ./keypad { Key, Keypad }
import ./reader { Reader }
import ./task { TaskCard }
import ./way_out { WayOut }

pub view Audit(run: Run) {
  <main class="audit">
    <header>
      <h1>"Testing Without the Screen"</h1>
      <p class="muted">{wording.assignment_title(run.assignment)}</p>
      <Key
        id="way-out"
        class="primary"
        label="Way out"
        keys="escape"
        on.click={controls.open_dialog(:way_out)}
      />
    </header>
    <TaskCard is_sent={run.exercise.sent_form() is not none}/>
    <div class="console">
      <Reader
        transcript={run.exercise.steps.map(step => step.heard)}
        role={run.exercise.node().role}
      />
      <Keypad/>
    </div>
    if controls.dialog is some(:way_out) { <WayOut/> }
  </main>
}

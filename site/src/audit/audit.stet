// The screen on which the exercise is done.
import ../rules/barriers { Defect }
import ../session { Run }
import ../wording
import ./controls
import ./keypad { Key, Keypad }
import ./notebook { Notebook }
import ./reader { Reader }
import ./report_dialog { ReportDialog }
import ./task { TaskCard }
import ./voice { VoiceSwitch }
import ./way_out { WayOut }

pub view Audit(run: Run) {
  <main class="audit">
    <header>
      <h1>"Testing Without the Screen"</h1>
      <p class="muted">{wording.assignment_title(run.assignment)}</p>
      <VoiceSwitch step={run.exercise.steps.size} heard={run.exercise.now().heard.text()}/>
      <Key
        id="way-out"
        class="primary"
        label="Way out"
        keys="escape"
        on.click={controls.open_dialog(:way_out)}
      />
    </header>
    <TaskCard is_sent={run.exercise.sent_form() is not none}/>
    <div class="console">
      <Reader
        transcript={run.exercise.steps.map(step => step.heard)}
        role={run.exercise.node().role}
      />
      <Keypad/>
    </div>
    <Notebook findings={run.exercise.findings} suspects={run.assignment.level.defects()}/>
    if controls.dialog is some(:way_out) { <WayOut/> }
    if controls.dialog is some(:report(step)) {
      <ReportDialog
        step={step}
        heard={run.exercise.steps[step].heard.text()}
        already_filed={Defect.all.filter(defect => run.exercise.has_reported(step, defect))}
      />
    }
  </main>
}

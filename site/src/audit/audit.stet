// The screen on which the exercise is done.
import router
import ../rules/barriers { Defect }
import ../rules/earshot { Earshot }
import ../session { Assignment }
import ../wording
import ./controls
import ./dialogs
import ./elements_list { ElementsList }
import ./keypad { Key, Keypad }
import ./notebook { Notebook }
import ./reader { Reader }
import ./report_dialog { ReportDialog }
import ./said_together
import ./task { TaskCard }
import ./voice { VoiceSwitch }
import ./way_out { WayOut }

pub view Audit(assignment: Assignment, earshot: Earshot) {
  live latest = earshot.latest_step()
  live first_said = said_together.first_step(@latest)
  live chosen_row = if dialogs.showing is some(:list(row)) {
    some((row, earshot.listing.lines(row.sublist)[row.at].text()))
  } else {
    none
  }

  // A reload loses whatever hasn't been saved, and the browser may not bring a closed tab back.
  task ask_before_leaving { await router.ask_before_leaving("Leave this exercise?") }

  <main class="audit">
    <header>
      <h1>"Testing Without the Screen"</h1>
      <p class="muted">{wording.assignment_title(assignment)}</p>
      <VoiceSwitch
        step={@latest}
        lines={earshot.transcript[@first_said..].map(line => line.text())}
        row={@chosen_row}
        mode={controls.mode.title()}
      />
      <Key
        id="way-out"
        class="primary"
        label="Way out"
        keys="escape"
        on.click={dialogs.open(:way_out)}
      />
    </header>
    <TaskCard is_sent={earshot.is_sent}/>
    <div class="console">
      <Reader
        transcript={earshot.transcript}
        first_said={@first_said}
        latest={@latest}
        role={earshot.node.role}
      />
      <Keypad/>
    </div>
    <Notebook findings={earshot.findings} suspects={assignment.level.defects()}/>
    if dialogs.showing is some(:way_out) { <WayOut/> }
    if dialogs.showing is some(:list(row)) {
      <ElementsList listing={earshot.listing} chosen={row}/>
    }
    if dialogs.showing is some(:report(step)) and session.place_of_line(step) is some(place) {
      <ReportDialog
        step={step}
        place={place.text()}
        heard={earshot.transcript[step].text()}
        already_filed={Defect.all.filter(defect => session.has_reported(step, defect))}
      />
    }
  </main>
}

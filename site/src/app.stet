import browser
import ./audit/audit { Audit }
import ./audit/controls
import ./audit/dialogs
import ./audit/keyboard
import ./audit/notebook
import ./audit/voice { BrowserVoice, Voice }
import ./audit/way_out
import ./briefing { Briefing }
import ./debrief/debrief { Debrief }
import ./rules/barriers
import ./rules/exercise { Exercise }
import ./session
import ./tab_storage

with Voice = BrowserVoice {}

// No view works the barriers out again from the form's number.
claim never uses barriers.plant except [session.play]

// Only the way out can end an exercise, and nothing throws one away before its debrief.
claim never uses dialogs.finish except [way_out.WayOut]
claim never uses session.start except [Briefing]
claim never uses session.go_to_briefing except [Debrief]

// Whatever is saved goes through the one place that knows of the tab's other pages.
claim never uses Storage.set except [
  tab_storage.write,
  tab_storage.take_mark,
  tab_storage.leave_mark,
]

// Each of these has a claim about the commands that it gives.
claim never uses Exercise.apply except [session.apply, session.play]

claim never uses session.apply except [
  controls.perform,
  controls.hand_in,
  dialogs.file_finding,
  dialogs.finish,
  notebook.Notebook,
]

view Page() {
  // This is the screen's key, so adding one starts it afresh, with nothing left of an older
  // exercise.
  var restarts = 0
  live are_lights_on = session.stage is :debrief(_)

  // Back and Forward can bring the page back just as it was left, without loading it.
  task show_latest_on_return {
    window.on_pageshow(_ => if session.resume_if_changed() {
      controls.reset()
      dialogs.reset()
      @restarts += 1
    })
  }

  <div
    key={@restarts}
    class="page"
    class.light={@are_lights_on}
    class.dark={not @are_lights_on}
    on.keydown={keyboard.handle(event)}
    on.pointerdown={controls.forget_keys()}
  >
    match session.stage {
      :briefing(has_debrief) => <Briefing has_debrief={has_debrief}/>
      :audit(assignment, earshot) => <Audit assignment={assignment} earshot={earshot}/>
      :debrief(run) => <Debrief run={run}/>
    }
  </div>
}

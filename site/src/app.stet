import ./audit/audit { Audit }
import ./audit/controls
import ./audit/notebook
import ./audit/voice { BrowserVoice, Voice }
import ./audit/way_out
import ./briefing { Briefing }
import ./debrief/debrief { Debrief }
import ./rules/barriers
import ./rules/exercise { Exercise }
import ./session

with Voice = BrowserVoice {}

// No view works the barriers out again from the form's number.
claim never uses barriers.plant except [session.play]

// Only the way out can end an exercise, and nothing throws one away before its debrief.
claim never uses controls.finish except [way_out.WayOut]
claim never uses session.start except [Briefing]
claim never uses session.go_to_briefing except [Debrief]

// Each of these has a claim about the commands that it gives.
claim never uses Exercise.apply except [session.apply, session.play]

claim never uses session.apply except [
  controls.perform,
  controls.hand_in,
  controls.file_finding,
  controls.finish,
  notebook.Notebook,
]

view Page() {
  live are_lights_on = session.stage is :debrief(_)

  <div
    class="page"
    class.light={@are_lights_on}
    class.dark={not @are_lights_on}
    on.keydown={controls.press(event)}
  >
    match session.stage {
      :briefing(has_debrief) => <Briefing has_debrief={has_debrief}/>
      :audit(assignment, earshot) => <Audit assignment={assignment} earshot={earshot}/>
      :debrief(run) => <Debrief run={run}/>
    }
  </div>
}

import ./audit/audit { Audit }
import ./audit/controls
import ./audit/voice { BrowserVoice, Voice }
import ./briefing { Briefing }
import ./debrief/debrief { Debrief }
import ./rules/barriers
import ./session

with Voice = BrowserVoice {}

// No view works the barriers out again from the form's number.
claim never uses barriers.plant except [session.play]

view Page() {
  live are_lights_on = session.stage is :debrief(_)

  <div
    class="page"
    class.light={@are_lights_on}
    class.dark={not @are_lights_on}
    on.keydown={controls.press(event)}
  >
    match session.stage {
      :briefing => <Briefing/>
      :audit(assignment, earshot) => <Audit assignment={assignment} earshot={earshot}/>
      :debrief(run) => <Debrief run={run}/>
    }
  </div>
}

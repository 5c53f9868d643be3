import ./audit/audit { Audit }
import ./audit/controls
import ./audit/voice { BrowserVoice, Voice }
import ./briefing { Briefing }
import ./debrief/debrief { Debrief }
import ./session

with Voice = BrowserVoice {}

view Page() {
  live are_lights_on = session.run is some(run) and run.exercise.is_over

  <div
    class="page"
    class.light={@are_lights_on}
    class.dark={not @are_lights_on}
    on.keydown={controls.press(event)}
  >
    match session.run {
      none => <Briefing/>
      some(run) if run.exercise.is_over => <Debrief run={run}/>
      some(run) => <Audit run={run}/>
    }
  </div>
}

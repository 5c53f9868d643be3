import ./audit/audit { Audit }
import ./audit/controls
import ./briefing { Briefing }
import ./session

view Page() {
  <div class="page dark" on.keydown={controls.press(event)}>
    match session.run {
      none => <Briefing/>
      some(run) => <Audit run={run}/>
    }
  </div>
}

// The last screen, which uncovers the form.
import browser
import ../rules/findings
import ../session { Run }
import ../wording
import ./barrier_list { BarrierList }
import ./marks { marked_findings }
import ./marks_table { MarksTable }
import ./report { report_text }
import ./route_map { RouteMap }
import ./summary

pub view Debrief(run: Run) {
  var steps_shown: Int = run.exercise.steps.size
  live score = findings.score(run.exercise.planted, run.exercise.findings)

  fn show_step(step: Int) {
    @steps_shown = step + 1
    Window.scroll_into_view("cursor")
  }

  fn download_report() {
    text = report_text(wording.assignment_title(run.journal.assignment), run.exercise)
    Files.download(File([text], "findings-{run.journal.assignment.number}.txt"))
  }

  <main class="debrief">
    <header>
      <div>
        <p class="eyebrow">"Lights on · {wording.assignment_title(run.journal.assignment)}"</p>
        <h1 tabindex="-1" autofocus>{summary.headline(@score)}</h1>
      </div>
      <div class="row">
        <button on.click={download_report()}>"Download the report"</button>
        <button class="primary" on.click={session.go_to_briefing()}>"Try another form"</button>
      </div>
    </header>
    <dl class="stats">
      <div><dt>"Barriers found"</dt><dd>"{@score.found} of {@score.planted}"</dd></div>
      <div><dt>"False alarms"</dt><dd>"{@score.false_alarms}"</dd></div>
      <div><dt>"Announcements"</dt><dd>"{run.exercise.steps.size}"</dd></div>
      <div><dt>"The claim"</dt><dd class="outcome">{summary.claim_outcome(run.exercise)}</dd></div>
    </dl>
    <div class="uncovered">
      <RouteMap exercise={run.exercise} shown={edit @steps_shown}/>
      <BarrierList exercise={run.exercise} on.show={show_step(value)}/>
      <MarksTable findings={marked_findings(run.exercise)}/>
    </div>
  </main>
}

// The debrief as plain text, for a tester to keep or hand in.
import ../rules/exercise { Exercise }
import ../rules/findings { is_reported, score }
import ../wording
import ./lessons
import ./marks { marked_findings }
import ./summary

pub fn report_text(title: Str, exercise: Exercise) -> Text {
  """
    Testing Without the Screen: {title}
    {summary.headline(score(exercise.planted, exercise.findings))}
    The claim: {summary.claim_outcome(exercise)}

    Findings
    {lines_or_none(finding_lines(exercise))}

    Planted barriers
    {lines_or_none(barrier_lines(exercise))}

    """
}

fn finding_lines(exercise: Exercise) -> List<Text> {
  var lines = List<Text>()
  for finding in marked_findings(exercise) {
    lines.push("{finding.number}. {finding.defect}: {finding.element} ({finding.verdict})")
    lines.push("   Where: {finding.place}")
    lines.push("   Heard: {finding.heard}")
    if not finding.note.is_empty() { lines.push("   Note: {finding.note}") }
  }

  lines
}

fn barrier_lines(exercise: Exercise) -> List<Text> {
  var lines = List<Text>()
  for barrier in exercise.planted {
    outcome = if is_reported(barrier, exercise.findings) { "Found" } else { "Missed" }
    lines.push("- {wording.defect_title(barrier.defect)}: {lessons.label_of(barrier)} ({outcome})")
    if lessons.trigger_note(barrier, exercise) is some(note) { lines.push("  {note}") }
  }

  lines
}

fn lines_or_none(lines: [Text]) -> Text {
  if lines.is_empty() { "None" } else { lines.join("\n") }
}

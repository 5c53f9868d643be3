// The marked findings in words, for the debrief's table and for the report to download.
import fields
import ../rules/exercise { Exercise }
import ../rules/findings { Verdict, mark }
import ../rules/places { place_as_seen }
import ../wording

pub data MarkedFinding {
  number: Int,
  element: Text,
  defect: Text,
  place: Text,
  heard: Text,
  note: Text,
  verdict: Text,
  is_credited: Bool,
}

pub MarkedFinding is fields.Fields

pub fn marked_findings(exercise: Exercise) -> List<MarkedFinding> {
  verdicts = mark(exercise.planted, exercise.findings)
  List.filled_by(verdicts.size, at => {
    finding = exercise.findings[at]
    MarkedFinding {
      number: at + 1,
      element: finding.part.label,
      defect: wording.defect_title(finding.defect),
      place: place_as_seen(exercise.planted, finding.part, finding.step).text(),
      heard: finding.heard,
      note: finding.note,
      verdict: verdict_words(verdicts[at]),
      is_credited: verdicts[at] == :credited,
    }
  })
}

table verdict_words(verdict: Verdict) -> Str {
  :credited     => "Credited"
  :repeated     => "Already credited"
  :wrong_defect => "Right element, wrong defect"
  :no_barrier   => "No barrier here"
}

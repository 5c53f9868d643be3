import extra/data_table
import ./marks { MarkedFinding }

// Lists the tester's findings, each with its verdict.
pub view MarksTable(findings: List<MarkedFinding>) {
  live columns = [
    data_table.column("element", "Element"),
    data_table.column("defect", "You reported"),
    data_table.column("verdict", "Verdict"),
  ]
  live table = data_table.table(findings, finding => "{finding.number}", @columns)

  <section class="marks" aria-labelledby="marks-title">
    <h2 id="marks-title">"Your findings, marked"</h2>
    <data_table.Table table={@table} label="Your findings" empty="You filed no findings.">
      view cell(finding, field) {
        match field {
          "element" => "{finding.element}"
          "defect" => <span>{finding.defect} <small>{finding.note}</small></span>
          else => <span class="badge" class.success={finding.is_credited}>{finding.verdict}</span>
        }
      }
    </data_table.Table>

    // The footer changes the page size, so whether it shows mustn't depend on that.
    if findings.size > data_table.Query {}.page_size { <data_table.Footer table={@table}/> }
  </section>
}

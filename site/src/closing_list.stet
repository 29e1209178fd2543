// What the results said at each closing, under today's verdicts.
import fields
import locale
import extra/data_table
import ../../src/closings { ClosingLine }
import ../../src/results { Results }
import ./verdict_views { headline_text, names_of, unbeaten_text, Provisional }

// This asks for the lines itself, so "All answers" never does, and today's verdicts don't wait.
pub view ClosingsSection(study_id: Text, found: Results) {
  live asked = Server.closings.of_study(study_id)

  if @asked.failure is some(refusal) {
    <p class="alert danger">"The closings couldn't be listed. {refusal.message}"</p>
  }

  lines = @asked else return

  if lines.is_empty() { return }

  <section id="closings">
    <h2>"At each closing"</h2>
    <ClosingTable lines={lines} names={names_of(found)}/>
  </section>
}

data ClosingRow { number: Int, name: Text, time: Text, goal: Int, tester_count: Int }

ClosingRow is fields.Fields

view ClosingTable(lines: List<ClosingLine>, names: List<Text>) {
  live rows = lines.map(it => ClosingRow {
    number: it.number,
    name: "Closing {it.number}",
    time: locale.date_time(it.at),
    goal: it.goal,
    tester_count: it.tester_count,
  })

  live columns = [
    data_table.column("name", "Closing", sortable: false),
    data_table.column("time", "Date and time", sortable: false, cell_class: "own-line"),
    data_table.column("goal", "Goal", sortable: false, numeric: true),
    data_table.column("tester_count", "Testers", sortable: false, numeric: true),
    data_table.column("outcome", "Verdicts", cell_class: "own-line", has_data: false),
  ]
  live table = data_table.table(@rows, row => "{row.number}", @columns)

  <data_table.Table table={@table} label="At each closing">
    view cell(row, field) {
      line = lines.first_where(it => it.number == row.number) else return
      match field {
        "outcome" => <Findings line={line} names={names}/>
        else => "{@table.cell_text(row, field)}"
      }
    }
  </data_table.Table>
}

view Findings(line: ClosingLine, names: List<Text>) {
  <div class="findings">
    match line.outcome {
      :no_verdict => <p>"No verdict"</p>
      :withheld => <p class="muted">
        "No longer shown, because a tester in this comparison has since withdrawn."
      </p>
      :found(findings) => for finding in findings {
        <p>
          <span>"{finding.measure.label} "</span>
          <strong>{headline_text(finding.headline, names)}</strong>
          if unbeaten_text(finding.headline, names) is some(unbeaten) { <span>" {unbeaten}"</span> }
          <span class="muted">" Margin {finding.margin.to_fixed(2)}"</span>
        </p>
      }
    }
    <Provisional is_provisional={line.is_provisional}/>
  </div>
}

// Helps a test to pick out the figures that it's about. It then compares the whole report with a
// file in reports/, so that no other figure changes unnoticed.
import server/scenarios { run_command }

const saved_reports = embed "reports/"

// The output of a run that has to succeed.
pub fn report_of(arguments: Str, input: Str) -> Text {
  result = run_command(arguments, input: input)
  expect result.exit_code == 0 and result.stderr == ""
  result.stdout
}

pub fn saved_report(name: Str) -> Text {
  (_, bytes) =
    saved_reports.first_where(file => file.0 == "{name}.txt") else panic("reports/ has that file")
  bytes.utf8_lossy()
}

// Columns are at least two spaces apart.
fn cells_of(line: Str) -> List<Text> {
  line.split_text("  ").filter(cell => not cell.is_blank()).map(cell => "{cell.trim()}")
}

// What follows a label in the lines at the top of the report.
pub fn summary(report: Str, label: Str) -> Text? {
  row = try report.lines().map(cells_of).first_where(cells => cells.first() == label)
  row[1]
}

// A figure in one of the tables. `row` is a show, an amount of memory or a viewer.
pub fn cell(report: Str, row: Str, heading: Str) -> Text? {
  for section in report.split_text("\n\n") {
    rows = section.lines().map(cells_of)
    column = rows[0].find(heading) else continue
    if rows.first_where(cells => cells[0] == row) is some(cells) { return cells[column] }
  }

  none
}

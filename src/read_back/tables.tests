// Reads a report's tables back from its text. The tests in this folder draw sites, and check what's
// printed for them.

// A line of a table, as the cell under each heading.
pub type Row { cells: Map<Text, Text> }

pub fn Row.text(self, heading: Str) -> Text {
  @cells.get(heading) else panic("the table has that column")
}

// The number that a cell begins with.
pub fn Row.number(self, heading: Str) -> F64 {
  @text(heading).cut(' ').0.to_float() else panic("the cell has a number")
}

// The rows of the table whose first column has this heading.
pub fn rows_under(heading: Str, report: Str) -> List<Row> {
  start = report.find_bytes("\n{heading}  ") else panic("the report has that table")
  lines = report[start + 1..].cut_text("\n\n").0.lines()
  headings = cells_of(lines[0])
  lines[1..].map(line => {
    cells = cells_of(line)
    if cells.size != headings.size { panic("a row has a cell under each heading") }
    Row { cells: Map.of_pairs(List.filled_by(cells.size, at => (headings[at], cells[at]))) }
  })
}

// Columns are at least two spaces apart.
fn cells_of(line: Str) -> List<Text> {
  line.split_text("  ").map(cell => Text(cell.trim())).filter(cell => not cell.is_empty())
}

// A row of the ranking. It only has `gravel` at a site with gravel.
pub data Ranked {
  rank: Text,
  option: Text,
  area: F64,
  headwater: F64,
  outlet_speed: F64,
  road: Text,
  fish: Text,
  gravel: Text?,
  flooded_fields: Text,
}

pub fn ranking_in(report: Str) -> List<Ranked> {
  rows_under("Rank", report).map(row => Ranked {
    rank: row.text("Rank"),
    option: row.text("Option"),
    area: row.number("Area"),
    headwater: row.number("Headwater"),
    outlet_speed: row.number("Outlet speed"),
    road: row.text("Road"),
    fish: row.text("Fish"),
    gravel: row.cells.get("Gravel"),
    flooded_fields: row.text("Flooded fields"),
  })
}

// The smallest of these that passes fish, floods no field and keeps any gravel.
pub fn smallest_that_will_do(rows: [Ranked]) -> Ranked? {
  will_do = rows.filter(row => {
    row.fish == "pass"
      and row.flooded_fields == "none"
      and (row.gravel else "none") is "none" | "stays"
  })

  will_do.min_by(row => row.area)
}

pub fn expect_smallest_is_recommended(report: Str) {
  if smallest_that_will_do(ranking_in(report)) is some(smallest) {
    expect report.contains("\nRecommended: {smallest.option}\n")
  } else {
    expect report.contains("\nNo recommendation: ") and not report.contains("Recommended")
  }
}

// Lays out the report's tables. Each cell names its column, so nothing is matched up by position.
import unicode { Align }

pub data Cell { heading: Str, align: Align, text: Text }

pub fn left(heading: Str, take text: Text) -> Cell { Cell { heading, align: :left, text } }

pub fn right(heading: Str, take text: Text) -> Cell { Cell { heading, align: :right, text } }

// Every row has the same columns, so the first one gives the headings.
pub fn table_of(rows: [List<Cell>]) -> Text {
  require rows.size > 0

  var lines: List<List<Text>> = [rows[0].map(cell => Text(cell.heading))]
  for row in rows { lines.push(row.map(cell => cell.text)) }
  unicode.format_table(lines, rows[0].map(cell => cell.align))
}

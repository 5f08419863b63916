// A CSV file, with its columns found by any of their usual names.
import csv
import unicode
import ../rules/money { Amount }
import ./cells { DecimalMark, guess_mark, read_amount }

// Each problem is a sentence that says where it is.
pub data Unreadable { problems: List<Text> }

pub data Column { names: List<Text>, is_required: Bool = false }

// Its cells are trimmed.
pub data Row { line: Int, cells: List<Text> }

// Without the blank cells at its end, which an export may or may not write.
pub fn Row.filled_cells(self) -> [Text] {
  @cells[..(@cells.find_last_where(cell => not cell.is_empty()) else -1) + 1]
}

pub type Sheet { header: List<Text>, pub readonly rows: List<Row> }

// An export often has a title above its header, so the header is the first row with every required
// column.
pub fn Sheet.read(text: Str, columns: [Column]) -> Sheet {
  rows = read_rows(text)
  required = columns.filter(column => column.is_required)
  found_in = rows[..min(rows.size, 20)].map(
    row => required.count(column => position(headings(row), column) is not none)
  )
  at = found_in.find(found_in.max() else 0)
    else fail Unreadable { problems: ["The file is empty."] }

  header = headings(rows[at])
  missing = required.filter(column => position(header, column) is none)
  if not missing.is_empty() {
    fail Unreadable { problems: missing.map(column => describe_missing(column)) }
  }

  if at == rows.size - 1 {
    fail Unreadable { problems: ["The file has a header, but no rows."] }
  }

  Sheet { header, rows: rows[at + 1..] }
}

pub fn Sheet.has(self, column: Column) -> Bool { position(@header, column) is not none }

// A cell that the file doesn't have is blank.
pub fn Sheet.cell(self, row: Row, column: Column) -> Text {
  at = position(@header, column) else return ""
  csv.unescape_formula(row.cells.get(at) else return "")
}

pub fn Sheet.decimal_mark(self, columns: [Column]) -> DecimalMark {
  guess_mark(columns.flat_map(column => @rows.map(row => @cell(row, column))))
}

pub data BadRow { reason: Text }

pub fn amount_in(cell: Str, mark: DecimalMark) -> Amount {
  read_amount(cell, mark: mark)
    else fail BadRow { reason: "has “{cell}” where an amount should be" }
}

// Reads every row or none, since the row that's left out could be the one that matters.
pub fn Sheet.read_each(self, read_row: fn(Row) fails BadRow) {
  // Some exports end every row with a spare comma. If only some rows have one, it has split a cell.
  width =
    @rows.map(row => row.cells.size).filter(size => size >= @header.size).min() else @header.size
  var problems = List<Text>()
  for row in @rows {
    spare = row.cells[min(@header.size, row.cells.size)..]
    if row.cells.size > width or spare.any(cell => not cell.is_blank()) {
      problems.push(
        "Line {row.line} has more cells than the header. Is there a comma outside quotes?"
      )
      continue
    }

    read_row(row) catch bad { problems.push("Line {row.line} {bad.reason}.") }
  }

  if not problems.is_empty() { fail Unreadable { problems } }
}

fn read_rows(text: Str) -> List<Row> {
  separator = csv.guess_separator(text)
  repaired = csv.repair(text, separator)
  var reader = csv.reader(repaired, separator), rows = List<Row>()
  while (reader.next() catch e {
    fail Unreadable { problems: ["This isn't a CSV file: {e}."] }
  }) {
    cells = reader.row.map(cell => Text(unicode.trim(cell)))
    if cells.all(cell => cell.is_empty()) { continue }
    rows.push(Row { line: reader.line, cells })
  }

  rows
}

fn headings(row: Row) -> List<Text> { row.cells.map(cell => cell.lower_ascii()) }

// A column's earlier names are preferred.
fn position(header: [Text], column: Column) -> Int? {
  for name in column.names {
    if header.find(name) is some(at) { return at }
  }

  none
}

fn describe_missing(column: Column) -> Text {
  "There's no column named “{column.names[0]}”. These names would do too: {column.names[1..].join(", ")}."
}

// Reads a CSV file as a person would keep it, and says on which line a mistake is.
import csv
import unicode

pub data Mistake { line: Int, message: Text }

// Its cells are as a person sees them, and are found by their column's name in lower case.
pub type Row { pub readonly line: Int, cells: Map<Text, Text> }

// For a column that `read` was told is optional. Returns none if the file doesn't have it.
pub fn Row.optional_cell(self, column: Str) -> Str? { try @cells.get(column) }

// A cell's text, for claims. It's empty if the file has no such column.
pub spec fn Row.text(self, column: Str) -> Str { @optional_cell(column) else "" }

// For a column that `read` was told to require.
pub fn Row.cell(self, column: Str) -> Str {
  @optional_cell(column) else panic("`read` checks for the required columns")
}

pub fn Row.mistake(self, message: Str) -> Mistake { Mistake { line: @line, message } }

// `columns` has those that were asked for and found.
pub data Sheet { columns: List<Text>, rows: List<Row> }

// Reads the rows below the headings, with their cells in just these columns. Blank rows, which
// spreadsheets often leave, are skipped wherever they are.
pub fn read(text: Str, required: [Str], optional: [Str] = []) -> Sheet {
  parse(text, required, optional) catch csv.ParseError(e) {
    fail Mistake { line: e.line, message: "{e.kind.message()}" }
  }
}

// `csv.named_reader` won't do, since it refuses narrow blank rows and any repeated heading.
fn parse(text: Str, required: [Str], optional: [Str]) -> Sheet {
  strict = csv.repair(text, ',', csv.Leniency { trim_around_quotes: true })
  var reader = csv.reader(strict, ','), headings = List<Text>()
  if next_filled(edit reader) { headings = reader.row.map(cell => as_seen(cell)) }
  columns = find_columns(headings, reader.line, required, optional)

  var found = List<Row>()
  while next_filled(edit reader) {
    if reader.row.size != headings.size {
      fail csv.ParseError { line: reader.line, kind: :wrong_cell_count }
    }

    var cells = Map<Text, Text>()
    for name, at in columns { cells[name] = as_seen(reader.row[at]) }
    found.push(Row { line: reader.line, cells })
  }

  Sheet { columns: columns.keys(), rows: found }
}

// Moves to the next row that isn't blank, or returns false if there's none.
fn next_filled(edit reader: csv.Reader) -> Bool {
  while reader.next() {
    if reader.row.any(cell => not as_seen(cell).is_empty()) { return true }
  }

  false
}

fn find_columns(headings: [Text], line: Int, required: [Str], optional: [Str]) -> Map<Text, Size> {
  var columns = Map<Text, Size>()
  for at, heading in headings {
    name = heading.lower_ascii()
    if not required.has(name) and not optional.has(name) { continue }
    if columns.has(name) {
      fail Mistake { line, message: "two columns are called \"{name}\"" }
    }

    columns[name] = at
  }

  for name in required {
    if not columns.has(name) {
      fail Mistake { line, message: "there's no column called \"{name}\"" }
    }
  }

  // An optional column under a longer heading, such as "Cost (USD)", would be silently left out.
  for name in optional {
    if columns.has(name) { continue }
    near = headings.first_where(heading => heading.lower_ascii().contains(name)) else continue
    fail Mistake {
      line,
      message: "the column \"{near}\" can't be used unless you call it \"{name}\"",
    }
  }

  columns
}

// Text that's pasted into a spreadsheet brings odd spaces and invisible marks with it. A person
// can't see those to mend them, so they mustn't change what a cell means.
pub fn as_seen(cell: Str) -> Text {
  var visible = ""
  for char in cell.chars {
    if not is_invisible(char) { visible.push_char(char) }
  }

  unicode.words(unicode.nfc(visible)).join(" ")
}

fn is_invisible(char: Char) -> Bool {
  unicode.is_default_ignorable(char) or (unicode.category(char) is :control and not char.is_space())
}

pub spec fn is_index(positions: Map<Text, Size>, named: [Row], column: Str) -> Bool {
  every at, row in named { positions.get(row.text(column)) == at }
    and every name, at in positions { at < named.size and named[at].text(column) == name }
}

// Returns the position of the row that has each name in this column. Every row needs its own.
pub fn index_by_name(named: [Row], column: Str) -> Map<Text, Size> {
  claim if succeeds { is_index(result, named, column) }

  var positions = Map<Text, Size>()
  for at, row in named {
    invariant is_index(positions, named[..at], column)

    name = row.cell(column)
    if name.is_empty() { fail row.mistake("the {column} has no name") }
    if positions.get(name) is some(first) {
      fail row.mistake("{column} \"{name}\" is already on line {named[first].line}")
    }

    positions[name] = at
  }

  positions
}

test "headings can be in any case and order, and blank rows are skipped" {
  found = read("\u{feff}Notes, Reach \r\n\"wet, steep\", a \r\n,\r\n,b\r\n", ["reach"]).rows
  expect found.map(row => "{row.line} {row.cell("reach")}") == ["2 a", "4 b"]
  expect found[0].optional_cell("cost") is none
}

test "a missing column and a short row are refused" {
  expect read("a\n", ["b"]) fails Mistake { line: 1, message: "there's no column called \"b\"" }
  expect read("", ["b"]) fails Mistake { line: 1, .. }
  expect read("a,b\n1,2\n3\n", ["b"]) fails Mistake { line: 3, .. }
}

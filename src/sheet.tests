import random
import unicode
import ./samples

// What's read from a file that has just this cell, in a row that isn't blank.
fn read_back(cell: Str) -> Text {
  var text = "id,name\n"
  csv.add_exact_row(edit text, ["1", cell], ',')
  read(text, ["name"]).rows[0].cell("name")
}

test "a cell is read as a person would read it, however it's spelled" (seed: Int) {
  var rng = random.new(seed)
  for name in ["", "W-3", "Burn", "north fork", "éclaircie d'été", "間伐 2", "m²"] {
    expect read_back(samples.disguised(name, edit rng)) == name
  }
}

// If the report had to change a name to show it, two names could come out the same.
test "whatever is in a cell, the report can show it as it was read" (cell: Text) {
  name = read_back(cell)
  expect unicode.format_table([["<{name}>"]], []) == "<{name}>\n"
}

fn reaches_in(text: Str) -> List<Text> {
  read(text, ["reach"]).rows.map(row => "{row.line} {row.cell("reach")}")
}

test "a blank row is skipped, however many cells it has" {
  expect reaches_in("reach,a,b\n{each("  ", "\t", ",", ",,,,")}\nweir,,\n") == ["3 weir"]
}

test "the headings can come after blank rows" {
  expect reaches_in(",,\nreach,a,b\nweir,,\n") == ["3 weir"]
}

test "a mistake in the headings is reported on their own line" {
  expect read("\n\na,b\n", ["reach"]) fails Mistake { line: 3, .. }
}

test "the columns that aren't used can share a heading" {
  expect reaches_in("reach,{each("notes,notes", "Notes,notes", " , ")}\nweir,,\n") == ["2 weir"]
}

test "spaces around a quoted cell are ignored" {
  expect reaches_in("id, reach\n1, \"east, upper\" \n") == ["2 east, upper"]
}

test "a column that's used can't be there twice" {
  name = each("reach", "cost")
  expect read("reach,cost,{name.upper_ascii()}\n", ["reach"], ["cost"]) fails Mistake {
    line: 1,
    ..,
  }
}

test "a row with a cell too many is refused, since a comma may have split one" {
  expect read("area,treatment\n1,200,{each("burn", "")}\n", ["area"]) fails Mistake { line: 2, .. }
}

test "a byte-order mark can come before a quoted heading" {
  expect reaches_in("\u{feff}\"a, \"\"b\"\"\", \"reach\"\n1,weir\n") == ["2 weir"]
}

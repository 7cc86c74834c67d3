import random
import unicode
import ./samples

// What's read from a file that has just this cell, in a row that isn't blank.
fn read_back(cell: Str) -> Text {
  var text = "id,name\n"
  csv.add_exact_row(edit text, ["1", cell], ',')
  rows(text, ["name"])[0].cell("name")
}

test "a cell is read as a person would read it, however it's spelled" (seed: Int) {
  var rng = random.new(seed)
  for name in ["", "W-3", "Burn", "north fork", "éclaircie d'été", "間伐 2", "m²"] {
    expect read_back(samples.disguised(name, edit rng)) == name
  }
}

// If the report had to change a name to show it, two names could come out the same.
test "whatever is in a cell, the report can show it as it was read" (cell: Text) {
  name = read_back(cell)
  expect unicode.format_table([["<{name}>"]], []) == "<{name}>\n"
}

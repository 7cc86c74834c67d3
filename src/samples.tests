// Writes a forest as the CSV files that a researcher might give, in no particular order.
import random
import ./network { Forest, Stream }

const spaces: List<Text> = [" ", "\t", "\n", "\u{a0}", "\u{2009}", "\u{202f}", "\u{3000}"]
const invisibles: List<Text> = ["\u{1}", "\u{ad}", "\u{200b}", "\u{200e}", "\u{202a}", "\u{feff}"]

fn up_to_two(choices: [Text], edit rng: random.Rng) -> Text {
  List.filled_by(rng.below(3), _ => choices[rng.below(choices.size)]).join("")
}

// Spells a cell in one of the many ways that a person would read the same.
pub fn disguised(cell: Str, edit rng: random.Rng) -> Text {
  var text = up_to_two(spaces + invisibles, edit rng)
  for char in cell.chars {
    match char {
      ' ' => text.add(spaces[rng.below(spaces.size)] + up_to_two(spaces + invisibles, edit rng))
      'é' if rng.chance(0.5) => text.add("e{up_to_two(invisibles, edit rng)}\u{301}")
      else => text.add("{char}{up_to_two(invisibles, edit rng)}")
    }
  }

  text + up_to_two(spaces + invisibles, edit rng)
}

pub fn in_any_case(word: Str, edit rng: random.Rng) -> Text {
  var text = ""
  for char in word.chars {
    text.push_char(if rng.chance(0.5) { char.lower_ascii() } else { char.upper_ascii() })
  }

  text
}

// Disguises the cells. Some are quoted though they needn't be, with spaces outside the quotes.
pub fn untidy_row(cells: [Text], edit rng: random.Rng) -> Text {
  written = cells.map(cell => {
    text = disguised(cell, edit rng)
    if text.has('"') or text.has(',') or text.has('\n') or rng.chance(0.2) {
      quoted = "\"{text.replace(`"`, `""`)}\""
      up_to_two([" ", "\t"], edit rng) + quoted + up_to_two([" ", "\t"], edit rng)
    } else {
      text
    }
  })

  written.join(",") + if rng.chance(0.5) { "\r\n" } else { "\n" }
}

// Shuffles the rows and the columns, and adds what's meant to be ignored: columns of notes, which
// share a heading, and blank rows of any width.
fn untidy_csv(headings: [Text], take rows: List<List<Text>>, seed: Int) -> Text {
  var rng = random.new(seed), text = ""
  var columns = List.filled_by(headings.size + rng.between(1, 3), at => at)
  rng.shuffle(edit rows)
  rng.shuffle(edit columns)
  rows.insert(0, copy headings)
  for row in rows {
    while rng.chance(0.1) {
      text.add(untidy_row(List<Text>.filled(rng.below(9), ""), edit rng))
    }

    text.add(untidy_row(columns.map(at => row.get(at) else `steep, "wet"`), edit rng))
  }

  text
}

// What each reach's row says: its name, the reach that it flows into, its site and its cost, and
// then its own error if the file `has_errors`.
pub fn reach_rows(stream: Stream, has_errors: Bool = false) -> List<List<Text>> {
  stream.reaches.map(reach => {
    below: Text = if reach.downstream is some(at) { stream.reaches[at].name } else { "" }
    site: List<Text> = match reach.site {
      :unsuitable => ["", ""]
      :existing => ["existing", ""]
      :possible(cost) => ["possible", "{cost}"]
    }

    var cells = [reach.name, below] + site
    if has_errors {
      cells.push(if reach.error is some(error) { "{error}" } else { "" })
    }

    cells
  })
}

pub fn reaches_csv(
  stream: Stream,
  seed: Int,
  cost_heading: Str = "cost",
  has_errors: Bool = false,
) -> Text {
  var headings: List<Text> = ["reach", "flows_into", "gauge", cost_heading]
  if has_errors { headings.push("error") }
  untidy_csv(headings, reach_rows(stream, has_errors), seed)
}

// What each patch's row says: its name, its reach, its area and its treatment.
pub fn patch_rows(forest: Forest) -> List<List<Text>> {
  forest.patches.map(patch => {
    treatment: Text = if patch.treatment is some(at) { forest.treatments[at] } else { "" }
    cells: List<Text> = [
      patch.name,
      forest.stream.reaches[patch.reach].name,
      "{patch.area}",
      treatment,
    ]
    cells
  })
}

pub fn patches_csv(forest: Forest, seed: Int) -> Text {
  untidy_csv(["patch", "reach", "area", "treatment"], patch_rows(forest), seed)
}

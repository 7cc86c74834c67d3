// Writes a forest as the CSV files that a researcher might give, in no particular order.
import csv
import random
import ./network { Forest, Stream }

// Shuffles the rows and the columns, and adds a column of notes, stray spaces and blank rows.
fn untidy_csv(headings: [Text], take rows: List<List<Text>>, seed: Int) -> Text {
  var rng = random.new(seed), columns = List.filled_by(headings.size + 1, at => at), text = ""
  rng.shuffle(edit rows)
  rng.shuffle(edit columns)
  rows.insert(0, copy headings)
  for row in rows {
    cells = columns.map(at => "{row.get(at) else "steep, \"wet\""}{" ".repeat(rng.below(2))}")
    csv.add_exact_row(edit text, cells, ',')
    if rng.chance(0.1) { text.add("{",".repeat(headings.size)}\r\n") }
  }

  text
}

// What each reach's row says: its name, the reach that it flows into, its site and its cost.
pub fn reach_rows(stream: Stream) -> List<List<Text>> {
  stream.reaches.map(reach => {
    below: Text = if reach.downstream is some(at) { stream.reaches[at].name } else { "" }
    site: List<Text> = match reach.site {
      :unsuitable => ["", ""]
      :existing => ["existing", ""]
      :possible(cost) => ["possible", "{cost}"]
    }

    [reach.name, below] + site
  })
}

pub fn reaches_csv(stream: Stream, seed: Int) -> Text {
  untidy_csv(["reach", "flows_into", "gauge", "cost"], reach_rows(stream), seed)
}

// What each patch's row says: its name, its reach, its area and its treatment.
pub fn patch_rows(forest: Forest) -> List<List<Text>> {
  forest.patches.map(patch => {
    treatment: Text = if patch.treatment is some(at) { forest.treatments[at] } else { "" }
    cells: List<Text> = [
      patch.name,
      forest.stream.reaches[patch.reach].name,
      "{patch.area}",
      treatment,
    ]
    cells
  })
}

pub fn patches_csv(forest: Forest, seed: Int) -> Text {
  untidy_csv(["patch", "reach", "area", "treatment"], patch_rows(forest), seed)
}

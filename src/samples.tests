// Writes a forest as the CSV files that a researcher might give, in no particular order.
import csv
import random
import ./network { Stream }

// Shuffles the rows and the columns, and adds a column of notes, stray spaces and blank rows.
fn untidy_csv(headings: [Text], take rows: List<List<Text>>, seed: Int) -> Text {
  var rng = random.new(seed), columns = List.filled_by(headings.size + 1, at => at), text = ""
  rng.shuffle(edit rows)
  rng.shuffle(edit columns)
  rows.insert(0, copy headings)
  for row in rows {
    cells = columns.map(at => "{row.get(at) else "steep, \"wet\""}{" ".repeat(rng.below(2))}")
    csv.add_exact_row(edit text, cells, ',')
    if rng.chance(0.1) { text.add("{",".repeat(headings.size)}\r\n") }
  }

  text
}

// What each reach's row says: its name, the reach that it flows into, its site and its cost.
pub fn reach_rows(stream: Stream) -> List<List<Text>> {
  stream.reaches.map(reach => {
    below: Text = if reach.downstream is some(at) { stream.reaches[at].name } else { "" }
    site: List<Text> = match reach.site {
      :unsuitable => ["", ""]
      :existing => ["existing", ""]
      :possible(cost) => ["possible", "{cost}"]
    }

    [reach.name, below] + site
  })
}

pub fn reaches_csv(stream: Stream, seed: Int) -> Text {
  untidy_csv(["reach", "flows_into", "gauge", "cost"], reach_rows(stream), seed)
}

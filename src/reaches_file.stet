// Reads the stream tree from a CSV file that has a row for each reach.
import ./network { Amount, Cost, Reach, Site, Stream }
import ./sheet { Row }

pub fn parse(text: Str) -> Stream {
  rows = sheet.rows(text, ["reach", "flows_into", "gauge"])
  positions = sheet.index_by_name(rows, "reach")
  downstream = rows.map(row => read_downstream(row, positions))

  var reaches = List<Reach>(), moved_to = List<Size?>.filled(rows.size, none)
  for at in network.outlets_first(downstream) {
    moved_to[at] = reaches.size
    reaches.push(Reach {
      name: rows[at].cell("reach"),
      downstream: if downstream[at] is some(below) { moved_to[below] } else { none },
      site: read_site(rows[at]),
    })
  }

  if moved_to.find_where(place => place is none) is some(stranded) {
    row = rows[stranded]
    fail row.mistake("the water from reach \"{row.cell("reach")}\" runs in a circle")
  }

  Stream { reaches }
}

fn read_downstream(row: Row, positions: Map<Text, Size>) -> Size? {
  name = row.cell("flows_into")
  if name.is_empty() { return none }
  position = positions.get(name)
    else fail row.mistake("there's no reach called \"{name}\" (leave it blank for an outlet)")
  position
}

fn read_site(row: Row) -> Site {
  match row.cell("gauge").lower_ascii() {
    "" => :unsuitable
    "existing" => :existing
    "possible" => :possible(read_cost(row))
    else => fail row.mistake("the gauge has to be \"existing\", \"possible\" or blank")
  }
}

// With no column of costs, each site costs 1, which makes the budget a number of gauges.
fn read_cost(row: Row) -> Cost {
  cell = row.optional_cell("cost") else return 1
  if Amount.read(cell) is some(amount) and Cost.of(amount) is some(cost) { return cost }
  fail row.mistake("a possible site needs a cost of 0 or more, with at most 2 decimal places")
}

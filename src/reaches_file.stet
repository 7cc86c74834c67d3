// Reads the stream tree from a CSV file that has a row for each reach.
import graph { Graph }
import ./costs
import ./network { Amount, Cost, GaugeError, Percent, Reach, Site, Stream }
import ./sheet { Row }

spec fn is_site_of(site: Site, row: Row) -> Bool {
  word = row.text("gauge").lower_ascii()
  match site {
    :unsuitable => word == ""
    :existing => word == "existing"
    :possible(cost) => word == "possible" and match row.optional_cell("cost") {
      some(cell) => Amount.read(cell) == cost and not costs.ends_like_thousands(cell)
      none => cost == 1
    }
  }
}

spec fn is_error_of(error: GaugeError?, row: Row) -> Bool {
  is_given = row.text("gauge").lower_ascii() != "" and row.text("error") != ""
  match error {
    some(figure) => is_given and Percent.read(row.text("error")) == figure
    none => not is_given
  }
}

// `reach` has the row's name, site and error, and flows into the reach that the row names.
spec fn is_read_from(reach: Reach, row: Row, all: [Reach]) -> Bool {
  reach.name == row.text("reach")
    and is_site_of(reach.site, row)
    and is_error_of(reach.error, row)
    and match reach.downstream {
      some(below) => below < all.size and all[below].name == row.text("flows_into")
      none => row.text("flows_into") == ""
    }
}

// Unless `reads_errors` is set, an error column is ignored like any other.
pub fn parse(text: Str, reads_errors: Bool = false) -> Stream {
  optional: List<Str> = if reads_errors { ["cost", "error"] } else { ["cost"] }
  file = sheet.read(text, ["reach", "flows_into", "gauge"], optional)
  from_rows(file.rows, has_costs: file.columns.has("cost"))
}

fn from_rows(rows: [Row], has_costs: Bool) -> Stream {
  // The reaches are reordered, but none is lost, added or changed, and a name picks out just one.
  claim if succeeds {
    every row in rows {
      any reach in result.reaches { is_read_from(reach, row, result.reaches) }
    }
  }

  claim if succeeds {
    every reach in result.reaches {
      any row in rows { is_read_from(reach, row, result.reaches) }
    }
  }

  claim if succeeds { result.reaches.all_distinct(reach => reach.name) }

  positions = sheet.index_by_name(rows, "reach")
  downstream = rows.map(row => read_downstream(row, positions))
  order = network.outlets_first(downstream)
  prove every at, row in rows {
    match downstream[at] {
      some(below) => below < rows.size and rows[below].text("reach") == row.text("flows_into")
      none => row.text("flows_into") == ""
    }
  }

  var reaches = List<Reach>(), moved_to = List<Size?>.filled(rows.size, none)
  for done, at in order {
    invariant reaches.size == done and moved_to.size == rows.size
    invariant every place in 0..done { moved_to[order[place]] == place }
    invariant every from, to in moved_to {
      if to is some(place) { place < done and order[place] == from }
    }

    invariant every place, reach in reaches { is_read_from(reach, rows[order[place]], reaches) }

    moved_to[at] = reaches.size
    site = read_site(rows[at])
    reaches.push(Reach {
      name: rows[at].cell("reach"),
      downstream: if downstream[at] is some(below) { moved_to[below] } else { none },
      site,
      error: read_error(rows[at], site),
    })
  }

  if moved_to.any(place => place is none) {
    row = rows[first_on_a_circle(downstream)]
    fail row.mistake("the water from reach \"{row.cell("reach")}\" runs in a circle")
  }

  Stream { reaches, has_costs }
}

// For when some water never gets to an outlet. A reach that only flows into a circle isn't at
// fault.
fn first_on_a_circle(downstream: [Size?]) -> Size {
  var flows = List<(Int, Int)>()
  for at, target in downstream {
    if target is some(below) { flows.push((at, below)) }
  }

  stream = Graph.from_edges(downstream.size, flows) else panic("each flows into one of the others")
  stream.cycles().find_where(circle => circle is not none) else panic("some water runs in a circle")
}

fn read_downstream(row: Row, positions: Map<Text, Size>) -> Size? {
  name = row.cell("flows_into")
  if name.is_empty() { return none }
  position = positions.get(name)
    else fail row.mistake("there's no reach called \"{name}\" (leave it blank for an outlet)")
  position
}

fn read_site(row: Row) -> Site {
  claim if succeeds { is_site_of(result, row) }

  match row.cell("gauge").lower_ascii() {
    "" => :unsuitable
    "existing" => :existing
    "possible" => :possible(read_cost(row))
    else => fail row.mistake("the gauge has to be \"existing\", \"possible\" or blank")
  }
}

// With no column of costs, each site costs 1, which makes the budget a number of gauges.
fn read_cost(row: Row) -> Cost {
  cell = row.optional_cell("cost") else return 1
  costs.read(cell) catch problem { fail row.mistake(cost_advice(problem)) }
}

fn cost_advice(problem: costs.Problem) -> Text {
  match problem {
    // The cell may just be blank, as other reaches' are. So this says which reaches need a cost,
    // and gives the whole rule, where a problem's own message only has the part that was broken.
    :malformed | :negative =>
      "a possible site needs a cost of 0 or more, with at most 2 decimal places"
    // A cost such as 9.000 seems to meet that rule, so it needs its own message.
    :thousands => "the cost {problem.message}"
  }
}

// Returns none if the cell is blank, or if the reach can't have a gauge.
fn read_error(row: Row, site: Site) -> GaugeError? {
  proved require is_site_of(site, row)
  claim if succeeds { is_error_of(result, row) }

  cell = try row.optional_cell("error")
  if cell.is_empty() or site is :unsuitable { return none }
  if Percent.read(cell) is some(number) and GaugeError.of(number) is some(error) { return error }
  form = "with at most 1 decimal place and no % sign"
  fail row.mistake("the error has to be blank or a number from 0 to 100, {form}")
}

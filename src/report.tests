// These tests read the printed report back, and compare it with the model.
import csv
import random
import ./criteria { Tolerance }
import ./fixtures { usual, with_any_share }
import ./model
import ./network { Patch, Stream }
import ./patches_file
import ./reaches_file
import ./samples
import ./tables

// A random forest, the reaches that its plan gauges, and the report on that plan.
data Printed { forest: Forest, criteria: Criteria, gauged: List<Bool>, text: Text }

fn usual_forest(seed: Int) -> Forest { model.random_forest(seed, 20, 5) }

// For the tests of errors, since the search seldom builds a gauge that's over the limit, and of
// references, which have to be existing gauges.
fn forest_with_extra_gauges(seed: Int) -> Forest {
  var rng = random.new(seed)
  drawn = model.random_forest(seed, 20, 5, rng.between(1, 20))
  var reaches = drawn.stream.reaches
  for edit reach in reaches {
    if rng.chance(0.3) { reach.site = :existing }
  }

  Forest { ..drawn, stream: Stream { reaches, has_costs: true } }
}

fn print_plan(
  take forest: Forest,
  seed: Int,
  dollars: u8,
  tolerance: Tolerance? = none,
  references: Set<Size> = Set(),
) -> Printed {
  criteria = with_any_share(seed, tolerance)
  budget = Amount.units(100 * (Int(dollars) % 6))
  plan = planner.plan(forest, budget, criteria, 2000, references)
  text = describe(forest, budget, criteria, plan)
  Printed { forest, criteria, gauged: plan.placement.gauged, text }
}

// The cells of a section, without its headings.
fn Printed.rows(self, title: Str) -> Table { tables.rows(@text, title) }

fn Printed.names(self, treatments: Set<Int>) -> Set<Text> {
  Set.of(treatments.map(at => @forest.treatments[at]))
}

fn Printed.is_over_limit(self, gauge: Size) -> Bool {
  model.is_over_limit(@forest, @gauged, gauge, @criteria)
}

fn first_cells(rows: Table) -> Set<Text> { Set.of(rows.map(row => row[0])) }

// Checks the first line's counts, and which treatments are listed as isolated. `doubtful` has those
// with the required share at a gauge that's over the limit.
fn expect_counted_once(printed: Printed, doubtful: Set<Int>) {
  expected = model.treatments(printed.forest, printed.gauged, printed.criteria)
  uncertain = doubtful.difference(expected.isolated)
  var counts: List<Text> = [
    "{expected.paired.size} isolated with a control",
    "{expected.isolated.size - expected.paired.size} isolated without one",
    "{expected.measured.difference(expected.isolated).difference(uncertain).size} mixed",
    "{printed.forest.treatments.size - expected.measured.size} unmeasured",
  ]
  if printed.criteria.tolerance is not none { counts.insert(2, "{uncertain.size} too uncertain") }
  expect printed.text.lines()[0] == "Treatments: {counts.join(", ")}."

  isolated = printed.rows("Isolated treatments")
  expect first_cells(isolated) == printed.names(expected.isolated)
  expect first_cells(isolated.filter(row => row[4] != "(none)")) == printed.names(expected.paired)
}

test "every treatment is counted once, and named in the right section" (seed: Int, dollars: u8) {
  set_time_limit(120s)
  printed = print_plan(usual_forest(seed), seed, dollars)
  forest = printed.forest
  expect_counted_once(printed, doubtful: Set())

  var called_mixed = Set<Text>()
  for row in printed.rows("Treatments still mixed") {
    for part in row[1].split_text(", ") {
      name = part.cut(' ').0
      if name != "untreated" and not part.ends_with("(isolated)") { called_mixed.add(name) }
    }
  }

  expected = model.treatments(forest, printed.gauged, printed.criteria)
  expect called_mixed == printed.names(expected.measured.difference(expected.isolated))

  var missed = Set<Int>()
  for patch in forest.patches {
    if model.gauge_for(forest, printed.gauged, patch.reach) is not none { continue }
    if patch.treatment is some(treatment) { missed.add(treatment) }
  }

  expect first_cells(printed.rows("Treated ground that no gauge measures")) == printed.names(missed)
}

// Each patch gives off a different power of two, so a reading says which patches are in it.
fn flow_from(forest: Forest, is_counted: fn(Size) -> Bool) -> Int {
  var total = 0
  for at, patch in forest.patches {
    if is_counted(patch.reach) { total += 1 << at }
  }

  total
}

fn reach_called(forest: Forest, name: Str) -> Size {
  forest.stream.reaches.find_where(reach => reach.name == name) else panic("no reach is {name}")
}

test "each printed subtraction leaves the water from that gauge's own area" (
  seed: Int,
  dollars: u8,
) {
  set_time_limit(120s)
  printed = print_plan(usual_forest(seed), seed, dollars)
  forest = printed.forest
  rows = printed.rows("Gauges")
  expect rows.size == printed.gauged.count(is_gauged => is_gauged)
  expect first_cells(rows).size == rows.size
  for row in rows {
    gauge = reach_called(forest, row[0])
    terms = row[3].split_text(" - ").map(name => reach_called(forest, name))
    expect terms[0] == gauge and terms.all(at => printed.gauged[at])
    readings = terms.map(at => flow_from(forest, reach => model.passes(forest, reach, at)))
    expect readings[0] - readings[1..].sum()
      == flow_from(forest, reach => model.gauge_for(forest, printed.gauged, reach) == gauge)
  }
}

const dashes: List<Text> = ["-", "‐", "‑", "‒", "–", "—", "−", "－"]

// Reads a subtraction as a person would: outside quotes, any dash between spaces is a minus.
fn names_in(printed: Str) -> List<Text> {
  var cells = ""
  for at, part in printed.split('"').list() {
    var text: Text = part
    if at % 2 == 0 {
      for dash in dashes { text = text.replace(" {dash} ", ",") }
    }

    cells.add(if at == 0 { text } else { "\"{text}" })
  }

  csv.rows(cells, ',')[0]
}

test "a subtraction reads back as its own gauges, whatever they're called" (seed: Int) {
  var rng = random.new(seed), reaches = "", outlet = ""
  for at in 0..4 {
    dash = dashes[rng.below(dashes.size)]
    pieces: List<Text> = ["east", "\u{a0}", "\"", dash, " {dash}", "{dash} ", " {dash} "]
    var parts = List.filled_by(rng.below(4), _ => pieces[rng.below(pieces.size)])
    parts.insert(rng.below(parts.size + 1), "{at}")
    csv.add_exact_row(edit reaches, [parts.join(""), outlet, "existing"], ',')
    if at == 0 { outlet = parts.join("") }
  }

  forest = fixtures.forest(reaches, patches: "")
  found = findings.assess(forest, [true; 4], usual)
  expect names_in(subtraction(forest, found, 0)) == forest.stream.reaches.map(reach => reach.name)
}

// A random forest's areas and costs are whole numbers.
fn whole_area(patches: [Patch]) -> Int { model.size_of(patches) / 1_000_000 }

test "each patch is printed with its gauge, and each gauge with its area and cost" (
  seed: Int,
  dollars: u8,
) {
  set_time_limit(120s)
  printed = print_plan(usual_forest(seed), seed, dollars)
  forest = printed.forest
  reaches = forest.stream.reaches
  expect printed.rows("Patches").map(row => "{row[0]} {row[3]}") == forest.patches.map(patch => {
    gauge = model.gauge_for(forest, printed.gauged, patch.reach)
    "{patch.name} {if gauge is some(at) { reaches[at].name } else { "(unmeasured)" }}"
  })

  land = model.own_land(forest, printed.gauged)
  var gauges = List<Text>(), built = List<Text>(), spent = 0
  for at, reach in reaches {
    if reach.site is :existing {
      gauges.push("{reach.name} existing {whole_area(land[at])}")
    } else if printed.gauged[at] and reach.site is :possible(cost) {
      gauges.push("{reach.name} new {whole_area(land[at])}")
      built.push("{reach.name} {cost.units / 100}")
      spent += cost.units / 100
    }
  }

  expect printed.rows("Gauges").map(row => row[..3].join(" ")) == gauges
  expect printed.rows("New gauges").map(row => row.join(" ")) == built
  expect printed.text.lines()[1] == "Budget: {spent} of {dollars % 6} spent."
}

test "what's called spent is what the gauges really cost, and a count is called a count" (
  seed: Int,
  size: u8,
  dollars: u8,
) {
  set_time_limit(120s)
  var rng = random.new(seed)
  heading = ["cost", "price", "COST", ""][rng.below(4)]
  real = model.random_forest(seed, Int(size) % 12, 3)
  stream = reaches_file.parse(samples.reaches_csv(real.stream, seed, heading))
  forest = patches_file.parse(samples.patches_csv(real, seed), stream)
  printed = print_plan(forest, seed, dollars)
  prices = printed.rows("New gauges").map(row => {
    :possible(cost) = real.stream.reaches[reach_called(real, row[0])].site
      else panic("a new gauge is at a possible site")
    cost.units / 100
  })

  expected = if heading is "cost" | "COST" {
    "Budget: {prices.sum()} of {dollars % 6} spent."
  } else {
    "Budget: {prices.size} of {dollars % 6} new gauges. "
      + `There is no "cost" column, so each site counts as 1.`
  }

  expect printed.text.lines()[1] == expected
}

test "a printed isolation has the share, and its control is untreated and similar" (
  seed: Int,
  dollars: u8,
) {
  set_time_limit(120s)
  printed = print_plan(usual_forest(seed), seed, dollars)
  forest = printed.forest
  land = model.own_land(forest, printed.gauged)
  for row in printed.rows("Isolated treatments") {
    gauge = row[2].cut(' ').0
    own = land[reach_called(forest, gauge)]
    treatment = forest.treatments.find(row[0]) else panic("no treatment is {row[0]}")
    part = whole_area(own.filter(patch => patch.treatment == treatment))
    total = whole_area(forest.patches.filter(patch => patch.treatment == treatment))
    area = whole_area(own)
    expect row[1] == "{part} of {total}" and row[2] == "{gauge} (area {area})"
    expect row[3] == "{part * 100 / area}.{part * 1000 / area % 10}%"
    expect part * 100 >= area * printed.criteria.share
    if row[4] == "(none)" { continue }

    control = row[4].cut(' ').0
    its_land = land[reach_called(forest, control)]
    expect row[4] == "{control} (area {whole_area(its_land)})"
    expect its_land.all(patch => patch.treatment is none)
    expect area <= 2 * whole_area(its_land) and whole_area(its_land) <= 2 * area
  }
}

// The percentage of a gauge's own land that has this treatment, or is untreated.
fn share_of(own: [Patch], treatment: Size?) -> Text {
  part = whole_area(own.filter(patch => patch.treatment == treatment))
  "{part * 100 / whole_area(own)}.{part * 1000 / whole_area(own) % 10}%"
}

test "a gauge is listed if it has several treatments and isolates none, or one that none isolates" (
  seed: Int,
  dollars: u8,
) {
  set_time_limit(120s)

  // With few treatments, those that share a gauge are often all isolated elsewhere.
  forest = model.random_forest(seed, 20, 2 + seed.floor_mod(2))
  printed = print_plan(forest, seed, dollars, model.tolerance_if(each(false, true), seed))
  isolated = model.treatments(forest, printed.gauged, printed.criteria).isolated
  var expected = Table()
  for gauge, own in model.own_land(forest, printed.gauged) {
    areas = List.filled_by(forest.treatments.size, at => {
      whole_area(own.filter(patch => patch.treatment == at))
    })

    present = Set.of(own.filter_map(patch => patch.treatment)).keys()
    has_share = areas.any(area => area * 100 >= whole_area(own) * printed.criteria.share)
    isolates_none = not has_share or printed.is_over_limit(gauge)
    is_listed = (present.size >= 2 and isolates_none) or present.any(at => not isolated.has(at))
    if not is_listed or (present.size == 1 and has_share) { continue }

    var parts = present.sorted_by(at => -areas[at]).map(at => {
      note = if isolated.has(at) { " (isolated)" } else { "" }
      "{forest.treatments[at]} {share_of(own, at)}{note}"
    })

    if areas.sum() < whole_area(own) { parts.push("untreated {share_of(own, none)}") }
    expected.push([forest.stream.reaches[gauge].name, parts.join(", ")])
  }

  expect printed.rows("Treatments still mixed") == expected
}

test "a search that's cut short isn't called the best" {
  forest = model.random_forest(1, 40, 8)
  plan = planner.plan(forest, 6, usual, 100)
  expect describe(forest, 6, usual, plan)
    .lines()[2]
    .starts_with("This is the best plan found, and a better one may exist.")
}

// What the model says should be printed as a gauge's error.
fn Printed.error(self, gauge: Size) -> Text {
  tolerance = @criteria.tolerance else panic("these gauges err")
  area = model.size_of(model.own_land(@forest, @gauged)[gauge])
  if area == 0 { return "(none)" }
  "{Percent.units(model.worst_case(@forest, @gauged, gauge, tolerance).ceil_div(area))}%"
}

test "each gauge is printed with its error, and none that's used is over the limit" (
  seed: Int,
  dollars: u8,
) {
  set_time_limit(120s)
  printed = print_plan(forest_with_extra_gauges(seed), seed, dollars, model.random_tolerance(seed))
  forest = printed.forest
  for row in printed.rows("Gauges") { expect row[3] == printed.error(reach_called(forest, row[0])) }

  land = model.own_land(forest, printed.gauged)
  for row in printed.rows("Isolated treatments") {
    for cell in [row[2], row[4]].filter(used => used != "(none)") {
      name = cell.cut(' ').0
      gauge = reach_called(forest, name)
      expect cell == "{name} (area {whole_area(land[gauge])}, error {printed.error(gauge)})"
      expect not printed.is_over_limit(gauge)
    }
  }
}

test "what's too uncertain is listed, and each treatment is still counted once" (
  seed: Int,
  dollars: u8,
) {
  set_time_limit(120s)
  printed = print_plan(forest_with_extra_gauges(seed), seed, dollars, model.random_tolerance(seed))
  forest = printed.forest
  var rows = Table(), doubtful = Set<Int>()
  for gauge, own in model.own_land(forest, printed.gauged) {
    if not printed.gauged[gauge] or not printed.is_over_limit(gauge) { continue }
    name = forest.stream.reaches[gauge].name
    if own.all(patch => patch.treatment is none) {
      rows.push([name, "untreated", printed.error(gauge)])
    }

    for at, treatment in forest.treatments {
      part = whole_area(own.filter(patch => patch.treatment == at))
      if part * 100 < whole_area(own) * printed.criteria.share { continue }
      rows.push([name, treatment, printed.error(gauge)])
      doubtful.add(at)
    }
  }

  limit = model.random_tolerance(seed).max_error.text().trim_suffix(".0")
  expect printed.rows("Too uncertain to use (error over {limit}%)") == rows
  expect_counted_once(printed, doubtful)
}

// Any of the existing gauges, whether or not it would do as a control.
fn random_references(forest: Forest, seed: Int) -> Set<Size> {
  var rng = random.new(seed +% 1), references = Set<Size>()
  for at, reach in forest.stream.reaches {
    if reach.site is :existing and rng.chance(0.5) { references.add(at) }
  }

  references
}

test "each control is the model's, and is shown as a reference just if it was named" (
  seed: Int,
  dollars: u8,
) {
  set_time_limit(120s)
  forest = forest_with_extra_gauges(seed)
  references = random_references(forest, seed)
  tolerance = model.tolerance_if(each(false, true), seed)
  printed = print_plan(forest, seed, dollars, tolerance, references)
  land = model.own_land(forest, printed.gauged)
  for row in printed.rows("Isolated treatments") {
    gauge = reach_called(forest, row[2].cut(' ').0)
    control = model.control_for(forest, printed.gauged, gauge, printed.criteria, references) else {
      expect row[4] == "(none)"
      continue
    }

    var details: List<Text> = ["area {whole_area(land[control])}"]
    if references.has(control) { details.insert(0, "reference") }
    if tolerance is not none { details.push("error {printed.error(control)}") }
    expect row[4] == "{forest.stream.reaches[control].name} ({details.join(", ")})"
  }
}

test "a treatment has a reference as its control, or a true reason for every reference" (
  seed: Int,
  dollars: u8,
) {
  set_time_limit(120s)
  forest = forest_with_extra_gauges(seed)
  references = random_references(forest, seed)
  tolerance = model.tolerance_if(each(false, true), seed)
  printed = print_plan(forest, seed, dollars, tolerance, references)
  named = printed.rows("Gauges")
    .map(row => reach_called(forest, row[0]))
    .filter(gauge => references.has(gauge))
  var expected = Table()
  for row in printed.rows("Isolated treatments") {
    if row[4].contains("(reference, ") { continue }
    gauge = reach_called(forest, row[2].cut(' ').0)
    for reference in named {
      faults = model.faults_as_control(forest, printed.gauged, gauge, reference, printed.criteria)
      expect not faults.is_empty()
      reaches = forest.stream.reaches
      expected.push([row[0], reaches[gauge].name, reaches[reference].name, faults[0]])
    }
  }

  title = "References passed over"
  expect printed.text.contains(title) == not expected.is_empty()
  if not expected.is_empty() { expect printed.rows(title) == expected }
}

test "references change nothing in a report but what it says of controls" (seed: Int, dollars: u8) {
  set_time_limit(120s)
  forest = forest_with_extra_gauges(seed)
  tolerance = model.tolerance_if(each(false, true), seed)
  plain = print_plan(forest, seed, dollars, tolerance)
  named = print_plan(forest, seed, dollars, tolerance, random_references(forest, seed))
  title = "Isolated treatments"
  expect named.rows(title).map(row => copy row[..4]) == plain.rows(title).map(row => copy row[..4])
  expect named.text.split_text("\n\n").filter(part => {
    not part.starts_with(title) and not part.starts_with("References passed over")
  }) == plain.text.split_text("\n\n").filter(part => not part.starts_with(title))
}

// Writes the findings for a person to read.
import unicode
import ./controls
import ./criteria { Criteria, is_untreated }
import ./findings { Findings }
import ./network { Amount, Area, Cost, Forest, Percent }
import ./outcomes { Outcome }
import ./planner { Plan }
import ./zones { Zone }

type Table = List<List<Text>>

pub fn describe(forest: Forest, budget: Cost, criteria: Criteria, plan: Plan) -> Text {
  found = plan.findings
  sections: List<Text?> = [
    summary(forest, plan, budget, criteria),
    sites_section(forest, found),
    isolated_section(forest, found),
    passed_over_section(forest, found, criteria),
    uncertain_section(forest, found, criteria),
    mixed_section(forest, found),
    unmeasured_section(forest, found),
    gauges_section(forest, found, criteria),
    patches_section(forest, found),
  ]
  sections.filter_map(text => text).join("\n")
}

fn summary(forest: Forest, plan: Plan, budget: Cost, criteria: Criteria) -> Text {
  outcomes = plan.findings.outcomes
  kinds = Outcome.all.filter(kind => kind is not :too_uncertain or criteria.tolerance is not none)
  counts = kinds.map(kind => "{outcomes.count(outcome => outcome == kind)} {kind.label}")
  ending = if forest.stream.has_costs {
    "spent."
  } else {
    `new gauges. There is no "cost" column, so each site counts as 1.`
  }

  verdict = if plan.is_best {
    "No plan within the budget does better."
  } else {
    "This is the best plan found, and a better one may exist. A higher --effort searches longer."
  }

  """
    Treatments: {counts.join(", ")}.
    Budget: {number<Amount>(plan.placement.cost)} of {number<Amount>(budget)} {ending}
    {verdict}

    """
}

fn sites_section(forest: Forest, found: Findings) -> Text {
  var rows = Table()
  for assessed in found.assessments {
    zone = assessed.zone
    reach = forest.stream.reaches[zone.gauge]
    if reach.site is :possible(cost) { rows.push([reach.name, number<Amount>(cost)]) }
  }

  section("New gauges", ["site", "cost"], rows)
}

fn isolated_section(forest: Forest, found: Findings) -> Text {
  totals = area_by_treatment(forest, _ => true)
  var rows = Table()
  for assessed in found.assessments {
    zone = assessed.zone
    isolation = assessed.isolation() else continue
    treatment = isolation.treatment
    area = zone.treated.get(treatment) else panic("an isolated treatment is in its zone")
    control: Text = match isolation.control {
      some(other) => control_label(forest, found.assessments[other].zone)
      none => "(none)"
    }

    rows.push([
      forest.treatments[treatment],
      "{number(area)} of {number(totals[treatment])}",
      zone_label(forest, zone),
      percentage(area, zone.area),
      control,
    ])
  }

  section("Isolated treatments", ["treatment", "treated area", "gauge", "share", "control"], rows)
}

fn control_label(forest: Forest, zone: Zone) -> Text {
  zone_label(forest, zone, note: if zone.is_reference { "reference, " } else { "" })
}

fn zone_label(forest: Forest, zone: Zone, note: Str = "") -> Text {
  error: Text = if zone.error is none { "" } else { ", error {error_text(zone)}" }
  "{reach_name(forest, zone.gauge)} ({note}area {number(zone.area)}{error})"
}

// Says why each reference won't do, wherever a treatment is isolated without one as its control.
// There is no such section if there's nothing to say.
fn passed_over_section(forest: Forest, found: Findings, criteria: Criteria) -> Text? {
  references =
    found.assessments.filter(assessed => assessed.zone.is_reference).map(assessed => assessed.zone)
  var rows = Table()
  for assessed in found.assessments {
    zone = assessed.zone
    isolation = assessed.isolation() else continue
    if isolation.control is some(other) and found.assessments[other].zone.is_reference { continue }
    for reference in references {
      fault = controls.first_control_fault(zone, reference, criteria)
        else panic("a reference that qualifies is preferred")
      rows.push([
        forest.treatments[isolation.treatment],
        reach_name(forest, zone.gauge),
        reach_name(forest, reference.gauge),
        fault.label,
      ])
    }
  }

  if rows.is_empty() { return none }
  section("References passed over", ["treatment", "gauge", "reference", "reason"], rows)
}

// Lists each gauge that would isolate a treatment or qualify as a control, but for its error. There
// is no such section if the gauges are taken to read exactly.
fn uncertain_section(forest: Forest, found: Findings, criteria: Criteria) -> Text? {
  tolerance = try criteria.tolerance
  var rows = Table()
  for assessed in found.assessments {
    zone = assessed.zone
    if not criteria.is_too_uncertain(zone.error) { continue }
    measured: Str = match assessed.verdict {
      :too_uncertain(treatment) => forest.treatments[treatment]
      :no_share if is_untreated(zone.untreated, zone.area) => "untreated"
      else => continue
    }

    rows.push([reach_name(forest, zone.gauge), measured, error_text(zone)])
  }

  title = "Too uncertain to use (error over {number<Percent>(tolerance.max_error)}%)"
  section(title, ["gauge", "would measure", "error"], rows)
}

// Lists each gauge that measures a treatment which no gauge isolates, or that measures several and
// isolates none of them itself. One whose only treatment has the required share isn't mixed.
fn mixed_section(forest: Forest, found: Findings) -> Text {
  is_isolated = found.outcomes.map(outcome => outcome is :paired | :unpaired)
  var rows = Table()
  for assessed in found.assessments {
    zone = assessed.zone
    if zone.treated.size == 1 and assessed.verdict is not :no_share { continue }
    is_blend = zone.treated.size >= 2 and assessed.isolation() is none
    if not is_blend and zone.treated.all((treatment, _) => is_isolated[treatment]) { continue }
    var parts = List<Text>()
    for entry in zone.treated.entry_list().sorted_by(entry => -entry.value) {
      note = if is_isolated[entry.key] { " (isolated)" } else { "" }
      parts.push("{forest.treatments[entry.key]} {percentage(entry.value, zone.area)}{note}")
    }

    if zone.untreated > 0 {
      parts.push("untreated {percentage(zone.untreated, zone.area)}")
    }

    rows.push([reach_name(forest, zone.gauge), parts.join(", ")])
  }

  section("Treatments still mixed", ["gauge", "its own area"], rows)
}

fn unmeasured_section(forest: Forest, found: Findings) -> Text {
  totals = area_by_treatment(forest, _ => true)
  var rows = Table()
  for at, area in area_by_treatment(forest, reach => found.nearest[reach] is none) {
    if area > 0 {
      rows.push([forest.treatments[at], "{number(area)} of {number(totals[at])}"])
    }
  }

  section("Treated ground that no gauge measures", ["treatment", "area"], rows)
}

fn gauges_section(forest: Forest, found: Findings, criteria: Criteria) -> Text {
  has_errors = criteria.tolerance is not none
  var rows = Table()
  for assessed in found.assessments {
    zone = assessed.zone
    reach = forest.stream.reaches[zone.gauge]
    status = if reach.site is :existing { "existing" } else { "new" }
    var row: List<Text> = [reach.name, status, number(zone.area)]
    if has_errors { row.push(error_text(zone)) }
    row.push(subtraction(forest, found, zone.gauge))
    rows.push(row)
  }

  var headings: List<Text> = ["gauge", "status", "own area"]
  if has_errors { headings.push("error") }
  headings.push("reading for its own area")
  section("Gauges", headings, rows)
}

fn subtraction(forest: Forest, found: Findings, gauge: Size) -> Text {
  ([gauge] + found.subtracted[gauge]).map(reach => term(reach_name(forest, reach))).join(" - ")
}

// Quotes a name as CSV does, if it could be taken for a subtraction or for a quoted name.
fn term(name: Str) -> Text {
  if (name.has(' ') and name.chars.any(char => is_dash(char))) or name.has('"') {
    "\"{name.replace(`"`, `""`)}\""
  } else {
    name
  }
}

// Unicode counts the minus sign as a symbol, and not as a dash.
fn is_dash(char: Char) -> Bool {
  unicode.category(char) is :dash_punctuation or char == '\u{2212}'
}

fn patches_section(forest: Forest, found: Findings) -> Text {
  var rows = Table()
  for patch in forest.patches {
    rows.push([
      patch.name,
      number(patch.area),
      if patch.treatment is some(at) { forest.treatments[at] } else { "untreated" },
      if found.nearest[patch.reach] is some(at) { reach_name(forest, at) } else { "(unmeasured)" },
    ])
  }

  section("Patches", ["patch", "area", "treatment", "gauge"], rows)
}

fn area_by_treatment(forest: Forest, is_counted: fn(Size) -> Bool) -> List<Area> {
  var totals = List<Area>.filled(forest.treatments.size, 0)
  for patch in forest.patches {
    if patch.treatment is some(at) and is_counted(patch.reach) { totals[at] += patch.area }
  }

  totals
}

// `format_table` also makes the names, which come from a file, safe to show in a terminal.
fn section(title: Str, take headings: List<Text>, take rows: Table) -> Text {
  if rows.is_empty() { return "{title}: none\n" }
  rows.insert(0, headings)
  var text = "{title}\n"
  for line in unicode.format_table(rows, []).lines() { text.add("  {line}\n") }
  text
}

fn reach_name(forest: Forest, reach: Size) -> Str { forest.stream.reaches[reach].name }

fn number<D: Decimal>(value: D) -> Text { value.text().without_trailing_zeros() }

// Rounds down, so that a share which falls just short never looks like enough.
fn percentage(part: Area, whole: Area) -> Text {
  tenths = i128(part.units) * 1000 / whole.units
  if tenths == 0 { "<0.1%" } else { "{tenths / 10}.{tenths % 10}%" }
}

fn error_text(zone: Zone) -> Text {
  tenths = zone.error else return "(none)"
  "{tenths / 10}.{tenths % 10}%"
}

expect percentage(79.999, 100) == "79.9%" and percentage(3, 3) == "100.0%"
expect percentage(0.000001, 100) == "<0.1%"
expect number(Area.units(100_000_000)) == "100" and number(Area.units(2_500_000)) == "2.5"
expect term("W-3") == "W-3" and term("north fork") == "north fork"
expect term("- a") == `"- a"` and term(`6" pipe`) == `"6"" pipe"`

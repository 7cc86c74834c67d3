// Writes the findings for a person to read. It only words them, and decides nothing about the plan.
import unicode
import ./criteria { Criteria }
import ./findings { Findings }
import ./network { Amount, Area, Cost, Forest, Percent }
import ./outcomes { Outcome }
import ./planner { Plan }
import ./zones { Zone }

type Table = List<List<Text>>

pub fn describe(forest: Forest, budget: Cost, criteria: Criteria, plan: Plan) -> Text {
  found = plan.findings
  sections: List<Text?> = [
    summary(forest, plan, budget, criteria),
    sites_section(forest, found),
    isolated_section(forest, found),
    passed_over_section(forest, found),
    uncertain_section(forest, found, criteria),
    mixed_section(forest, found),
    unmeasured_section(forest, found),
    gauges_section(forest, found, criteria),
    patches_section(forest, found),
  ]
  sections.filter_map(text => text).join("\n")
}

fn summary(forest: Forest, plan: Plan, budget: Cost, criteria: Criteria) -> Text {
  outcomes = plan.findings.outcomes
  kinds = Outcome.all.filter(kind => kind is not :too_uncertain or criteria.tolerance is not none)
  counts = kinds.map(kind => "{outcomes.count(outcome => outcome == kind)} {kind.label}")
  ending = if forest.stream.has_costs {
    "spent."
  } else {
    `new gauges. There is no "cost" column, so each site counts as 1.`
  }

  verdict = if plan.is_best {
    "No plan within the budget does better."
  } else {
    "This is the best plan found, and a better one may exist. A higher --effort searches longer."
  }

  """
    Treatments: {counts.join(", ")}.
    Budget: {number<Amount>(plan.placement.cost)} of {number<Amount>(budget)} {ending}
    {verdict}

    """
}

fn sites_section(forest: Forest, found: Findings) -> Text {
  var rows = Table()
  for assessed in found.assessments {
    zone = assessed.zone
    reach = forest.stream.reaches[zone.gauge]
    if reach.site is :possible(cost) { rows.push([reach.name, number<Amount>(cost)]) }
  }

  section("New gauges", ["site", "cost"], rows)
}

fn isolated_section(forest: Forest, found: Findings) -> Text {
  totals = forest.area_by_treatment(_ => true)
  var rows = Table()
  for assessed in found.assessments {
    zone = assessed.zone
    isolation = assessed.isolation() else continue
    treatment = isolation.treatment
    area = zone.treated.get(treatment) else panic("an isolated treatment is in its zone")
    control: Text = match isolation.control {
      some(other) => control_label(forest, found.assessments[other].zone)
      none => "(none)"
    }

    rows.push([
      forest.treatments[treatment],
      "{number(area)} of {number(totals[treatment])}",
      gauge_label(forest, zone),
      share_text(area, zone.area),
      control,
    ])
  }

  section("Isolated treatments", ["treatment", "treated area", "gauge", "share", "control"], rows)
}

fn gauge_label(forest: Forest, zone: Zone) -> Text {
  "{reach_name(forest, zone.gauge)} ({area_and_error(zone)})"
}

// A reference is only marked where it's a control.
fn control_label(forest: Forest, zone: Zone) -> Text {
  if not zone.is_reference { return gauge_label(forest, zone) }
  "{reach_name(forest, zone.gauge)} (reference, {area_and_error(zone)})"
}

fn area_and_error(zone: Zone) -> Text {
  area = "area {number(zone.area)}"
  if zone.error is some(tenths) { "{area}, error {percent(tenths)}" } else { area }
}

// There is no such section if there's nothing to say.
fn passed_over_section(forest: Forest, found: Findings) -> Text? {
  var rows = Table()
  for passed in found.caveats.passed_over {
    rows.push([
      forest.treatments[passed.treatment],
      reach_name(forest, passed.gauge),
      reach_name(forest, passed.reference),
      passed.fault.label,
    ])
  }

  if rows.is_empty() { return none }
  section("References passed over", ["treatment", "gauge", "reference", "reason"], rows)
}

// There is no such section if the gauges are taken to read exactly.
fn uncertain_section(forest: Forest, found: Findings, criteria: Criteria) -> Text? {
  tolerance = try criteria.tolerance
  var rows = Table()
  for uncertain in found.caveats.too_uncertain {
    zone = found.assessments[uncertain.at].zone
    measured = treatment_name(forest, uncertain.treatment)
    rows.push([reach_name(forest, zone.gauge), measured, error_text(zone)])
  }

  title = "Too uncertain to use (error over {number<Percent>(tolerance.max_error)}%)"
  section(title, ["gauge", "would measure", "error"], rows)
}

fn mixed_section(forest: Forest, found: Findings) -> Text {
  var rows = Table()
  for at in found.caveats.still_mixed {
    zone = found.assessments[at].zone
    var parts = List<Text>()
    for entry in zone.treated.entry_list().sorted_by(entry => -entry.value) {
      note = if found.outcomes[entry.key].is_isolated() { " (isolated)" } else { "" }
      parts.push("{forest.treatments[entry.key]} {share_text(entry.value, zone.area)}{note}")
    }

    if zone.untreated > 0 {
      parts.push("untreated {share_text(zone.untreated, zone.area)}")
    }

    rows.push([reach_name(forest, zone.gauge), parts.join(", ")])
  }

  section("Treatments still mixed", ["gauge", "its own area"], rows)
}

fn unmeasured_section(forest: Forest, found: Findings) -> Text {
  totals = forest.area_by_treatment(_ => true)
  var rows = Table()
  for missed in found.caveats.unmeasured {
    total = totals[missed.treatment]
    rows.push([forest.treatments[missed.treatment], "{number(missed.area)} of {number(total)}"])
  }

  section("Treated ground that no gauge measures", ["treatment", "area"], rows)
}

fn gauges_section(forest: Forest, found: Findings, criteria: Criteria) -> Text {
  has_errors = criteria.tolerance is not none
  var rows = Table()
  for assessed in found.assessments {
    zone = assessed.zone
    reach = forest.stream.reaches[zone.gauge]
    status = if reach.site is :existing { "existing" } else { "new" }
    var row: List<Text> = [reach.name, status, number(zone.area)]
    if has_errors { row.push(error_text(zone)) }
    row.push(subtraction(forest, found, zone.gauge))
    rows.push(row)
  }

  var headings: List<Text> = ["gauge", "status", "own area"]
  if has_errors { headings.push("error") }
  headings.push("reading for its own area")
  section("Gauges", headings, rows)
}

fn subtraction(forest: Forest, found: Findings, gauge: Size) -> Text {
  ([gauge] + found.subtracted[gauge]).map(reach => term(reach_name(forest, reach))).join(" - ")
}

// Quotes a name as CSV does, if it could be taken for a subtraction or for a quoted name.
fn term(name: Str) -> Text {
  if (name.has(' ') and name.chars.any(char => is_dash(char))) or name.has('"') {
    "\"{name.replace(`"`, `""`)}\""
  } else {
    name
  }
}

// Unicode counts the minus sign as a symbol, and not as a dash.
fn is_dash(char: Char) -> Bool {
  unicode.category(char) is :dash_punctuation or char == '\u{2212}'
}

fn patches_section(forest: Forest, found: Findings) -> Text {
  var rows = Table()
  for patch in forest.patches {
    rows.push([
      patch.name,
      number(patch.area),
      treatment_name(forest, patch.treatment),
      if found.nearest[patch.reach] is some(at) { reach_name(forest, at) } else { "(unmeasured)" },
    ])
  }

  section("Patches", ["patch", "area", "treatment", "gauge"], rows)
}

// `format_table` also makes the names, which come from a file, safe to show in a terminal.
fn section(title: Str, take headings: List<Text>, take rows: Table) -> Text {
  if rows.is_empty() { return "{title}: none\n" }
  rows.insert(0, headings)
  var text = "{title}\n"
  for line in unicode.format_table(rows, []).lines() { text.add("  {line}\n") }
  text
}

fn reach_name(forest: Forest, reach: Size) -> Str { forest.stream.reaches[reach].name }

fn treatment_name(forest: Forest, treatment: Size?) -> Str {
  if treatment is some(at) { forest.treatments[at] } else { "untreated" }
}

fn number<D: Decimal>(value: D) -> Text { value.text().without_trailing_zeros() }

// Rounds down, so that a share which falls just short never looks like enough.
fn share_text(part: Area, whole: Area) -> Text {
  tenths = i128(part.units) * 1000 / whole.units
  if tenths == 0 { "<0.1%" } else { percent(tenths) }
}

fn error_text(zone: Zone) -> Text {
  tenths = zone.error else return "(none)"
  percent(tenths)
}

fn percent(tenths: i128) -> Text { "{tenths / 10}.{tenths % 10}%" }

expect share_text(79.999, 100) == "79.9%" and share_text(3, 3) == "100.0%"
expect share_text(0.000001, 100) == "<0.1%"
expect number(Area.units(100_000_000)) == "100" and number(Area.units(2_500_000)) == "2.5"
expect term("W-3") == "W-3" and term("north fork") == "north fork"
expect term("- a") == `"- a"` and term(`6" pipe`) == `"6"" pipe"`

// Reads the land from a CSV file that has a row for each patch.
import ./network { Area, Forest, Patch, PatchArea, Stream }
import ./sheet { Row }

// `patch` has the row's name and area, and refers to the reach and the treatment that the row
// names.
spec fn is_read_from(patch: Patch, row: Row, stream: Stream, treatments: [Text]) -> Bool {
  patch.name == row.text("patch")
    and patch.reach < stream.reaches.size
    and stream.reaches[patch.reach].name == row.text("reach")
    and Area.read(row.text("area")) == patch.area
    and (patch.treatment is none)
      == ["", "none", "untreated", "control"].has(row.text("treatment").lower_ascii())
    and if patch.treatment is some(at) {
      at < treatments.size and treatments[at] == row.text("treatment")
    }
}

pub fn parse(text: Str, take stream: Stream) -> Forest {
  from_rows(sheet.read(text, ["patch", "reach", "area", "treatment"]).rows, stream)
}

fn from_rows(rows: [Row], take stream: Stream) -> Forest {
  claim if succeeds {
    result.stream == old stream and result.patches.size == rows.size
  }

  claim if succeeds {
    every at, patch in result.patches {
      is_read_from(patch, rows[at], result.stream, result.treatments)
    }
  }

  // A mark for a missing value is never read, either as a treatment or as untreated ground.
  claim if succeeds {
    every row in rows {
      not ["na", "n/a", "#n/a", "nan", "null", "<null>", "-"].has(
        row.text("treatment").lower_ascii()
      )
    }
  }

  // No treatment is listed twice, or has no land.
  claim if succeeds { result.treatments.all_distinct(name => name) }
  claim if succeeds {
    every at in 0..result.treatments.size {
      any patch in result.patches { patch.treatment == at }
    }
  }

  _ = sheet.index_by_name(rows, "patch")

  var reaches = Map<Text, Size>()
  for at, reach in stream.reaches {
    invariant every name, place in reaches { place < at and stream.reaches[place].name == name }

    reaches[reach.name] = at
  }

  var patches = List<Patch>(), treatments = Map<Text, Size>(), total: Area = 0
  for done, row in rows {
    invariant patches.size == done
    invariant every at, entry in treatments.entry_list() { entry.value == at }
    invariant every at, patch in patches {
      is_read_from(patch, rows[at], stream, treatments.keys())
    }

    invariant every at in 0..treatments.size {
      any patch in patches { patch.treatment == at }
    }

    reach = reaches.get(row.cell("reach"))
      else fail row.mistake("there's no reach called \"{row.cell("reach")}\"")
    area = read_area(row)

    // Every later sum is a part of this one, so none of them can overflow.
    total = total.checked_add(area) else fail row.mistake("the total area is too large to add up")

    var treatment: Size? = none
    if read_treatment(row) is some(name) {
      next = treatments.size
      treatment = treatments.get_or_insert(name, next)
    }

    patches.push(Patch { name: row.cell("patch"), reach, area, treatment })
  }

  Forest { stream, patches, treatments: treatments.keys() }
}

fn read_area(row: Row) -> PatchArea {
  if Area.read(row.cell("area")) is some(number) and PatchArea.of(number) is some(area) {
    return area
  }

  fail row.mistake("the area has to be a number above 0, with at most 6 decimal places")
}

// Returns the treatment's name, or none for untreated ground.
fn read_treatment(row: Row) -> Str? {
  name = row.cell("treatment")
  advice = "leave the cell blank for untreated ground, or give the treatment another name"
  if marks_missing_value(name) {
    fail row.mistake("\"{name}\" marks a missing value: {advice}")
  }

  if names_a_control(name) {
    fail row.mistake("\"{name}\" looks like untreated ground: {advice}")
  }

  if means_untreated(name) { none } else { name }
}

fn means_untreated(treatment: Str) -> Bool {
  treatment.lower_ascii() is "" | "none" | "untreated" | "control"
}

// Such a mark could mean untreated or unknown, and only the researcher can say which.
fn marks_missing_value(treatment: Str) -> Bool {
  treatment.lower_ascii() is "na" | "n/a" | "#n/a" | "nan" | "null" | "<null>" | "-"
}

// Such a plot is probably untreated, and taking it for a treatment would lose a control.
fn names_a_control(treatment: Str) -> Bool {
  name = treatment.lower_ascii()
  name is "reference" | "no treatment"
    or ["control", "reference", "untreated"].any(word => is_numbered(name, word))
}

fn is_numbered(name: Str, word: Str) -> Bool {
  rest = name.strip_prefix(word) else return false
  number = rest.strip_prefix(" ") else rest.strip_prefix("_") else rest.strip_prefix("-") else rest
  not number.is_empty() and number.bytes.all(byte => byte.is_digit())
}

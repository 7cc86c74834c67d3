import random
import ./fixtures
import ./model
import ./reaches_file
import ./samples

fn read_rows(rows: Str) -> Forest { fixtures.forest("high,low,\nlow,,\n", rows) }

fn refusal(rows: Str) -> Text {
  _ = read_rows(rows) catch e { return "{e.line}: {e.message}" }
  "accepted"
}

test "patches that name the same treatment share it" {
  forest = read_rows("a,high,1.5,burn\nb,low,2,thin\nc,low,0.000001,burn\n")
  expect forest.treatments == ["burn", "thin"]
  expect forest.patches == [
    Patch { name: "a", reach: 1, area: 1.5, treatment: 0 },
    Patch { name: "b", reach: 0, area: 2, treatment: 1 },
    Patch { name: "c", reach: 0, area: 0.000001, treatment: 0 },
  ]
}

test "the usual words for untreated ground aren't treatments" {
  forest = read_rows("a,low,1,{each("", " ", "none", "Untreated", "CONTROL")}\n")
  expect forest.treatments.is_empty() and forest.patches[0].treatment is none
}

test "an area that can't be used is refused" {
  expect refusal("a,low,{each("", "0", "-2", "3 ha", "0.0000001", "99999999999999")},")
    == "2: the area has to be a number above 0, with at most 6 decimal places"
  expect refusal("a,low,9000000000000,\nb,low,9000000000000,")
    == "3: the total area is too large to add up"
}

test "a patch needs its own name, and a reach that exists" {
  expect refusal("a,low,1,\na,high,1,") == `3: patch "a" is already on line 2`
  expect refusal("a,middle,1,") == `2: there's no reach called "middle"`
}

test "each patch keeps its reach, area and treatment, whatever the rows' order" (
  seed: Int,
  size: u8,
) {
  forest = model.random_forest(seed, Int(size) % 60, 5)
  stream = reaches_file.parse(samples.reaches_csv(forest.stream, seed))
  parsed = parse(samples.patches_csv(forest, seed), stream)
  expect samples.patch_rows(parsed).sorted() == samples.patch_rows(forest).sorted()
}

test "a treatment's name is matched exactly" {
  expect read_rows("a,low,1,burn\nb,low,1,Burn\nc,low,1,control_burn\n").treatments
    == ["burn", "Burn", "control_burn"]
}

test "a mark for a missing value is refused just when it's the whole treatment cell" (seed: Int) {
  var rng = random.new(seed)
  for usual in ["NA", "N/A", "#N/A", "NaN", "null", "<null>", "-"] {
    mark = samples.in_any_case(usual, edit rng)
    expect refusal("a,low,1,burn\n" + samples.untidy_row(["b", "low", "1", mark], edit rng))
      .starts_with("3: \"{mark}\" marks a missing value: ")

    for name in ["{mark}-2", "x{mark}", "{mark} {mark}", "{mark}{mark}"] {
      expect read_rows(samples.untidy_row([mark, "low", "1", name], edit rng)).treatments == [name]
    }
  }
}

// What becomes of a cell, however untidily it's written.
fn reading_of(cell: Str, edit rng: random.Rng) -> Text {
  forest = read_rows(samples.untidy_row(["a", "low", "1", cell], edit rng)) catch e {
    return "{e.line}: {e.message.cut(':').0}"
  }

  if forest.treatments == [cell] { "a treatment" } else { "something else" }
}

test "a name for a control plot is refused just when it's the whole treatment cell" (seed: Int) {
  var rng = random.new(seed), names: List<Text> = ["reference", "no treatment"]
  number = List.filled_by(rng.between(1, 25), _ => "{rng.below(10)}").join("")
  for word in ["control", "reference", "untreated"] {
    for gap in ["", " ", "_", "-"] { names.push("{word}{gap}{number}") }
    for end in ["_", "-", "_a", " burn", "s", "__{number}", " -{number}", ".{number}", "1 2"] {
      expect reading_of(samples.in_any_case("{word}{end}", edit rng), edit rng) == "a treatment"
    }
  }

  for usual in names {
    name = samples.in_any_case(usual, edit rng)
    expect reading_of(name, edit rng) == "2: \"{name}\" looks like untreated ground"
    for longer in ["weed_{name}", "{name}a", "1{name}"] {
      expect reading_of(longer, edit rng) == "a treatment"
    }
  }

  for name in [number, "none_{number}", "no treatment {number}", "no_treatment"] {
    expect reading_of(name, edit rng) == "a treatment"
  }
}

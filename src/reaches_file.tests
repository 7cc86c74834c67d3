import random
import ./fixtures
import ./model
import ./samples

fn refusal(rows: Str) -> Text {
  _ = fixtures.stream(rows, extra: "cost") catch e { return "{e.line}: {e.message}" }
  "accepted"
}

test "rows can come in any order, and there can be several outlets" {
  stream = parse("reach,flows_into,gauge\ntop,mid,Possible\nmid,low,\nlow,,existing\nother,,\n")
  expect stream.reaches == [
    Reach { name: "low", downstream: none, site: :existing },
    Reach { name: "mid", downstream: 0, site: :unsuitable },
    Reach { name: "top", downstream: 1, site: :possible(1) },
    Reach { name: "other", downstream: none, site: :unsuitable },
  ]
}

test "only a possible site has a cost" {
  stream = parse("reach,flows_into,gauge,cost\na,,existing,\nb,a,possible,12.5\nc,a,possible,0\n")
  expect stream.reaches.map(reach => reach.site) == [:existing, :possible(12.5), :possible(0)]
}

test "a cost that can't be used is refused" {
  expect refusal("a,,possible,{each("", "-1", "0.0001", "free", "99999999999999999999")}")
    == "2: a possible site needs a cost of 0 or more, with at most 2 decimal places"
  expect refusal("a,,possible,0.001")
    == "2: the cost has three digits after its point: write it with no mark between thousands"
}

test "the first heading that mentions cost is refused, unless there's a cost column" (seed: Int) {
  var rng = random.new(seed), headings: List<Text> = ["reach", "flows_into", "gauge"]
  mentions = ["costs", "cost (usd)", "site_cost", "est. cost, 2027", "cost notes", "accosted"].map(
    heading => samples.in_any_case(heading, edit rng)
  )
  exact = samples.in_any_case("cost", edit rng)
  for heading in mentions + [exact, "price", "coast", "co st", "cos", ""] {
    if rng.chance(0.3) { headings.push(heading) }
  }

  rng.shuffle(edit headings)
  blank_rows = rng.below(3)
  text = ",\n".repeat(blank_rows) + samples.untidy_row(headings, edit rng)
  if not headings.has(exact) and headings.first_where(name => mentions.has(name)) is some(first) {
    expect parse(text) fails sheet.Mistake {
      line: blank_rows + 1,
      message: "the column \"{first}\" can't be used unless you call it \"cost\"",
    }
  } else {
    expect parse(text).reaches.is_empty()
  }
}

test "what isn't a stream tree is refused" {
  expect refusal("a,a,,") == `2: the water from reach "a" runs in a circle`
  expect refusal("a,,,\nb,c,,\nc,b,,") == `3: the water from reach "b" runs in a circle`
  expect refusal("a,sea,,") == `2: there's no reach called "sea" (leave it blank for an outlet)`
  expect refusal("a,,,\na,,,") == `3: reach "a" is already on line 2`
  expect refusal(",,existing,") == "2: the reach has no name"
  expect refusal("a,,yes,") == `2: the gauge has to be "existing", "possible" or blank`
}

test "each reach keeps its downstream reach, site and cost, whatever the rows' order" (
  seed: Int,
  size: u8,
) {
  stream = model.random_forest(seed, Int(size) % 60, 1).stream
  parsed = parse(samples.reaches_csv(stream, seed))
  expect samples.reach_rows(parsed).sorted() == samples.reach_rows(stream).sorted()
}

test "a file is accepted just when it has no circle, or else the first reach on one is named" {
  // Each of five reaches flows into one of the five, or is an outlet, which is written as 5.
  targets = List.filled_by(5, _ => each(0..=5))
  rows = List.filled_by(5, at => "{at},{["0", "1", "2", "3", "4", ""][targets[at]]},,\n")
  var places = [0, 1, 2, 3, 4] + List<Int>(), comes_back = [false; 5]
  for _ in 0..5 {
    places = places.map(at => targets.get(at) else 5)
    for start, at in places {
      if at == start { comes_back[start] = true }
    }
  }

  expect refusal(rows.join("")) == match comes_back.find(true) {
    some(at) => "{at + 2}: the water from reach \"{at}\" runs in a circle"
    none => "accepted"
  }
}

test "names are matched exactly" {
  stream = parse("reach,flows_into,gauge\nb,A,\nc,a,\na,,\nA,,\n")
  expect samples.reach_rows(stream).map(row => row[..2].join(">")) == ["a>", "c>a", "A>", "b>A"]
}

fn errors_in(rows: Str) -> List<GaugeError?> {
  fixtures.stream(rows, extra: "error").reaches.map(reach => reach.error)
}

test "a gauge or a site may have its own error, and any other reach's cell is ignored" {
  expect errors_in(
    "a,,existing,0\nb,,possible,100\nc,,possible,2.5\nd,,existing,\ne,,,7\nf,,,bog\n"
  ) == [0, 100, 2.5, none, none, none]
}

test "an error that can't be used is refused" {
  cell = each("-0.1", "100.1", "2.55", "5%", "NA", "99999999999999999999")
  expect errors_in(
    "a,,existing,1\nb,a,{each("existing", "possible")},{cell}\n"
  ) fails sheet.Mistake {
    line: 3,
    message: "the error has to be blank or a number from 0 to 100, with at most 1 decimal place and no % sign",
  }
}

test "a heading that mentions error is refused, unless there's an error column" {
  expect parse("reach,flows_into,gauge,Error (%)\n", reads_errors: true) fails sheet.Mistake {
    line: 1,
    message: `the column "Error (%)" can't be used unless you call it "error"`,
  }

  text = "reach,flows_into,gauge,error notes,ERROR\na,,existing,leaks,4\n"
  expect parse(text, reads_errors: true).reaches[0].error == 4
}

test "errors are ignored unless they're asked for, whatever their headings and cells" {
  headings = each("error,notes", "error,error", "Error (%),notes")
  expect parse("reach,flows_into,gauge,{headings}\na,,existing,{each("5", "leaks")},\n").reaches
    == [Reach { name: "a", downstream: none, site: :existing }]
}

test "each reach keeps its error, whatever the rows' order" (seed: Int, size: u8) {
  stream = model.random_forest(seed, Int(size) % 60, 1).stream
  parsed = parse(samples.reaches_csv(stream, seed, has_errors: true), reads_errors: true)
  expect samples.reach_rows(parsed, has_errors: true).sorted()
    == samples.reach_rows(stream, has_errors: true).sorted()
}

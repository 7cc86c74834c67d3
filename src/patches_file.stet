// Reads the land from a CSV file that has a row for each patch.
import ./network { Area, Forest, Patch, PatchArea, Stream }
import ./sheet { Row }

pub fn parse(text: Str, take stream: Stream) -> Forest {
  rows = sheet.rows(text, ["patch", "reach", "area", "treatment"])
  _ = sheet.index_by_name(rows, "patch")

  var reaches = Map<Text, Size>()
  for at, reach in stream.reaches { reaches[reach.name] = at }

  var patches = List<Patch>(), treatments = Map<Text, Size>(), total: Area = 0
  for row in rows {
    reach = reaches.get(row.cell("reach"))
      else fail row.mistake("there's no reach called \"{row.cell("reach")}\"")
    area = read_area(row)

    // Every later sum is a part of this one, so none of them can overflow.
    total = total.checked_add(area) else fail row.mistake("the total area is too large to add up")

    name = row.cell("treatment")
    var treatment: Size? = none
    if not means_untreated(name) {
      next = treatments.size
      treatment = treatments.get_or_insert(name, next)
    }

    patches.push(Patch { name: row.cell("patch"), reach, area, treatment })
  }

  Forest { stream, patches, treatments: treatments.keys() }
}

fn read_area(row: Row) -> PatchArea {
  if Area.read(row.cell("area")) is some(number) and PatchArea.of(number) is some(area) {
    return area
  }

  fail row.mistake("the area has to be a number above 0, with at most 6 decimal places")
}

fn means_untreated(treatment: Str) -> Bool {
  treatment.lower_ascii() is "" | "none" | "untreated" | "control"
}

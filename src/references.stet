// Finds the gauges that the researchers name as their references.
import ./network { Stream }
import ./sheet

pub data Mistake { message: Text }

// Returns their reaches. A name is read as a cell is, so it matches as it would in the files.
pub fn find(stream: Stream, names: [Text]) -> Set<Size> {
  gauges_called(stream, names.map(name => sheet.as_seen(name)))
}

spec fn is_existing_gauge(stream: Stream, name: Str) -> Bool {
  any reach in stream.reaches { reach.name == name and reach.site is :existing }
}

fn gauges_called(stream: Stream, names: [Text]) -> Set<Size> {
  // No two reaches in a file share a name.
  claim if stream.reaches.all_distinct(reach => reach.name) {
    succeeds == every name in names { is_existing_gauge(stream, name) }
  }

  claim if succeeds and stream.reaches.all_distinct(reach => reach.name) {
    every at, reach in stream.reaches { result.has(at) == names.has(reach.name) }
  }

  var gauges = Set<Size>()
  for name in names {
    at = stream.reaches.find_where(reach => reach.name == name)
      else fail Mistake { message: "there's no reach called \"{name}\"" }
    if stream.reaches[at].site is not :existing {
      fail Mistake { message: "reach \"{name}\" has no existing gauge" }
    }

    gauges.add(at)
  }

  gauges
}

import random
import ./fixtures
import ./samples

fn stream() -> Stream {
  fixtures.stream("weir,,existing\nrivière été,weir,existing\nsite,weir,possible\nbog,weir,\n")
}

test "the order of the names doesn't matter, and nor does giving one twice" {
  expect find(stream(), ["rivière été", "weir", "rivière été"]) == Set.of([0, 1])
  expect find(stream(), ["weir", "rivière été"]) == Set.of([0, 1])
  expect find(stream(), []).is_empty()
}

test "a name is matched as a person would read it, however it's spelled" (seed: Int) {
  var rng = random.new(seed)
  expect find(stream(), [samples.disguised("rivière été", edit rng)]) == Set.of([1])
}

test "a name that's no reach is refused, even beside one that is" {
  name = each("Weir", "wei", "", "weir,site")
  expect find(stream(), ["weir", name]) fails Mistake {
    message: "there's no reach called \"{name}\"",
  }
}

test "a reach with no existing gauge is refused" {
  name = each("site", "bog")
  expect find(stream(), [name]) fails Mistake { message: "reach \"{name}\" has no existing gauge" }
}

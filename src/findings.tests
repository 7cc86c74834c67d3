import ./criteria { Tolerance }
import ./fixtures { five_percent, usual_with }
import ./verdicts { Isolation }

// Three tributaries, a, b and c, join at the mouth, and all four have a gauge.
fn isolations(
  patches: Str,
  tolerance: Tolerance? = none,
  references: [Size] = [],
) -> List<Isolation?> {
  forest = fixtures.forest("mouth,,\na,mouth,\nb,mouth,\nc,mouth,\n", patches)
  assess(forest, [true; 4], usual_with(tolerance), Set.of(references)).assessments
    .map(assessed => assessed.isolation())
}

test "a treatment is isolated at the required share, and not just under it" {
  expect isolations("1,a,8,burn\n2,a,2,\n3,b,7.999999,thin\n4,b,2,")
    == [none, Isolation { treatment: 0, control: none }, none, none]
}

test "the share is of a gauge's own area, not of all that's uphill" {
  expect isolations("1,mouth,5,burn\n2,a,100,\n3,b,6,")[0] == Isolation { treatment: 0, control: 2 }
}

test "the control is the closest in size, and the first of two that are as close" {
  expect isolations("1,mouth,10,burn\n2,a,6,\n3,b,15,\n4,c,19,")[0]?.control == 2
  expect isolations("1,mouth,10,burn\n2,a,20,\n3,b,5,")[0]?.control == 1
}

test "an area that's too large, slightly treated or empty is no control" {
  expect isolations("1,mouth,10,burn\n2,a,21,\n3,b,10,\n4,b,0.01,thin")[0]
    == Isolation { treatment: 0, control: none }
}

test "two treatments can share a control" {
  expect isolations("1,a,10,burn\n2,b,12,thin\n3,c,11,").map(found => found?.control)
    == [none, 3, 3, none]
}

test "a treatment is isolated at the limit on error, and not just over it" {
  expect isolations("1,mouth,10,burn\n2,a,20,", five_percent)[0]
    == Isolation { treatment: 0, control: 1 }
  expect isolations("1,mouth,10,burn\n2,a,20.000001,", five_percent)[0] is none
}

test "the control is the closest in size of those within the limit" {
  patches = "1,mouth,10,\n2,a,10,burn\n3,b,19,"
  expect isolations(patches)[1]?.control == 0
  expect isolations(patches, five_percent)[1]?.control == 2
}

test "a reference is preferred to a closer gauge, whichever is listed first" {
  patches = "1,mouth,10,burn\n2,a,20,\n3,b,10,\n4,c,5,"
  reference: Size = each(1, 3)
  expect isolations(patches, references: [reference])[0]?.control == reference
}

test "of several references, the control is the closest, and the first of two that are as close" {
  expect isolations("1,mouth,10,burn\n2,a,6,\n3,b,10,\n4,c,15,", references: [1, 3])[0]?.control
    == 3
  expect isolations("1,mouth,10,burn\n2,a,10,\n3,b,20,\n4,c,5,", references: [3, 2])[0]?.control
    == 2
}

test "a reference that's too large, too small, slightly treated or empty is passed over" {
  reference = each("2,a,20.000001,", "2,a,4.999999,", "2,a,10,\n5,a,0.01,thin", "")
  patches = "1,mouth,10,burn\n3,b,11,\n4,c,19,\n{reference}"
  expect isolations(patches, references: [1])[0]?.control == 2
  expect isolations(patches, references: [1, 3])[0]?.control == 3
  expect isolations("1,mouth,10,burn\n{reference}", references: [1])[0]
    == Isolation { treatment: 0, control: none }
}

test "a reference that's over the limit on error is passed over" {
  patches = "1,mouth,12,\n2,a,10,burn\n3,b,11,\n4,c,19,"
  expect isolations(patches, references: [0])[1]?.control == 0
  expect isolations(patches, five_percent, references: [0])[1]?.control == 2
  expect isolations(patches, five_percent, references: [0, 3])[1]?.control == 3
}

import ./patches_file
import ./reaches_file

// The stations are numbered low 0 and high 1.
fn first_for(high: Str, patches: Str) -> List<Size> {
  stream = reaches_file.parse("reach,flows_into,gauge\nlow,,possible\nhigh,low,{high}\n")
  forest = patches_file.parse("patch,reach,area,treatment\n{patches}", stream)
  first_stations(stations.list(forest), forest.treatments.size, 80)
}

test "two treatments on one reach can't be separated" {
  expect first_for("possible", "1,high,5,burn\n2,high,5,thin\n3,low,1,") == [2, 2]
}

test "a site upstream can be used or not, but an existing gauge always cuts its land off" {
  patches = "1,high,8,burn\n2,low,2,"
  expect first_for("possible", patches) == [0] and first_for("existing", patches) == [1]
  expect first_for("possible", "1,high,80,\n2,low,2,burn") == [0]
}

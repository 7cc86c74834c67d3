// The small forests and the criteria that the tests start from.
import ./criteria { Criteria, Tolerance }
import ./network { Forest, Stream }
import ./patches_file
import ./reaches_file

// Each row has a reach, the one that it flows into and its gauge, and then its cell in any `extra`
// column, which is "cost" or "error".
pub fn stream(rows: Str, extra: Str? = none) -> Stream {
  last_heading: Text = if extra is some(name) { ",{name}" } else { "" }
  text = "reach,flows_into,gauge{last_heading}\n{rows}"
  reaches_file.parse(text, reads_errors: extra is some("error"))
}

// `reaches` and `extra` are as for `stream`. Each row of `patches` has a patch, its reach, its area
// and its treatment.
pub fn forest(reaches: Str, patches: Str, extra: Str? = none) -> Forest {
  patches_file.parse("patch,reach,area,treatment\n{patches}", stream(reaches, extra))
}

// The command's defaults.
pub const usual = Criteria { share: 80, area_ratio: 2 }

pub const five_percent = Tolerance { gauge_error: 5, max_error: 25 }

pub fn usual_with(tolerance: Tolerance?) -> Criteria { Criteria { ..usual, tolerance } }

// The seed picks the least share, the usual one or the most.
pub fn with_any_share(seed: Int, tolerance: Tolerance?) -> Criteria {
  Criteria { ..usual, share: [51, 80, 100][seed.floor_mod(3)], tolerance }
}

// Reads the two files, and prints the report. No other module reaches the outside world.
import cli
import io
import system
import ./costs
import ./criteria { Criteria, ErrorLimit, Ratio, Share, Tolerance }
import ./effort
import ./network { Forest, GaugeError }
import ./patches_file
import ./planner
import ./reaches_file
import ./references
import ./report
import ./sheet

const usual_max_error: ErrorLimit = 25

type Effort = u16 where it >= 1, "has to be 1 or more"

// Places gauges on a stream, so that their readings tell one treatment from another.
data Options {
  // a CSV file with the columns reach, flows_into, gauge and, if you like, cost and error
  reaches: cli.File,
  patches: cli.File,  // a CSV file with the columns patch, reach, area and treatment
  // how many new gauges there may be, or their total cost if the sites have costs (at least 0)
  budget: Text,
  share: Share = 80,  // how much of a gauge's own area a treatment needs, to count as isolated
  area_ratio: Ratio = 2,  // how many times larger or smaller a control may be
  effort: Effort = 3,  // about how many seconds the search may take
  gauge_error: GaugeError?,  // how far a gauge's reading may be off
  max_error: ErrorLimit?,  // how far a subtraction may be off, with --gauge-error (25 by default)
  references: List<Text>,  // an existing gauge to prefer as a control, where it qualifies as one
} where max_error is none or gauge_error is not none, "--max-error needs --gauge-error"

Options is cli.Cli {
  reaches as "REACHES"
  patches as "PATCHES"
  budget as "--budget N"
  share as "--share PERCENT"
  gauge_error as "--gauge-error PERCENT"
  max_error as "--max-error PERCENT"
  references as "--reference NAME"
}

data BadInput { message: Text }

fn read_file<T: Owned>(file: cli.File, parse: fn(Str) -> T fails sheet.Mistake) -> T {
  text = io.read_text(file.path()) catch e { fail BadInput { message: "{e.unquoted()}" } }
  parse(text) catch e {
    fail BadInput { message: "{file.path()}: line {e.line}: {e.message}" }
  }
}

fn read_forest(options: Options) -> Forest {
  reads_errors = options.gauge_error is not none
  stream = read_file(options.reaches, text => reaches_file.parse(text, reads_errors))
  read_file(options.patches, text => patches_file.parse(text, stream))
}

fn Options.tolerance(self) -> Tolerance? {
  Tolerance { gauge_error: try @gauge_error, max_error: @max_error else usual_max_error }
}

fn main() -> u8 {
  options = cli.read<Options>("gauges") catch e { return cli.report(e) }
  budget = costs.read(options.budget) catch problem {
    return cli.report(cli.invalid("gauges", "--budget {problem.message}"))
  }

  forest = read_forest(options) catch e {
    return io.report(2, "gauges: {system.unquoted_line(e.message)}")
  }

  named = references.find(forest.stream, options.references) catch e {
    return io.report(2, "gauges: --reference: {system.unquoted_line(e.message)}")
  }

  tolerance = options.tolerance()
  criteria = Criteria { share: options.share, area_ratio: options.area_ratio, tolerance }
  total_steps = Int(options.effort) * effort.steps_per_second
  plan = planner.plan(forest, budget, criteria, total_steps, named)
  text = report.describe(forest, budget, criteria, plan)
  io.with_stdout(print => print(text)) catch e {
    return io.report(3, "gauges: the report is incomplete: {e}")
  }

  0
}

// Runs the real main on a simulated machine. The tests in end_to_end/ use these helpers too.
import server/scenarios { CommandResult, run_command, start_command, write_file }

const reaches = """
  reach,flows_into,gauge
  mouth,,
  weir,mouth,existing
  east,weir,existing
  west,weir,possible
  spring,west,existing
  """

pub const patches = """
  patch,reach,area,treatment
  flat,mouth,3,salvage
  bench,weir,6,thin
  ridge,east,9,clearcut
  buffer,east,1,
  slope,west,12.5,burn
  gap,west,1.5,clearcut
  grove,spring,11,
  """

pub const example_reaches: Str = embed "../example/reaches.csv"
pub const example_patches: Str = embed "../example/patches.csv"

// Runs `scene` with `reaches` and `patches` as r.csv and p.csv.
pub fn with_tool(scene: fn()) {
  scenarios.run(main, autostart: false, files: [("r.csv", reaches), ("p.csv", patches)], scene)
}

pub fn run_on(stream: Str, land: Str, budget: Int, options: Str = "") -> CommandResult {
  write_file("r.csv", stream)
  write_file("p.csv", land)
  run_command("r.csv p.csv --budget {budget} {options}")
}

pub fn refusal(message: Str) -> CommandResult {
  CommandResult { exit_code: 2, stderr: "gauges: {message}\n" }
}

const reports: [(Str, Str)] = embed "end_to_end/reports/"

// A run that prints just what's in end_to_end/reports/NAME.txt.
pub fn whole_report(name: Str) -> CommandResult {
  (_, stdout) = reports.first_where(((file, _)) => file == "{name}.txt")
    else panic("there's no report called {name}")
  CommandResult { stdout }
}

test "the report accounts for every treatment, gauge and patch" with scenarios {
  expected = """
    Treatments: 1 isolated with a control, 0 isolated without one, 2 mixed, 1 unmeasured.
    Budget: 0 of 0 new gauges. There is no "cost" column, so each site counts as 1.
    No plan within the budget does better.

    New gauges: none

    Isolated treatments
      treatment  treated area  gauge           share  control
      clearcut   9 of 10.5     east (area 10)  90.0%  spring (area 11)

    Treatments still mixed
      gauge  its own area
      weir   burn 62.5%, thin 30.0%, clearcut 7.5% (isolated)

    Treated ground that no gauge measures
      treatment  area
      salvage    3 of 3

    Gauges
      gauge   status    own area  reading for its own area
      weir    existing  20        weir - east - spring
      east    existing  10        east
      spring  existing  11        spring

    Patches
      patch   area  treatment  gauge
      flat    3     salvage    (unmeasured)
      bench   6     thin       weir
      ridge   9     clearcut   east
      buffer  1     untreated  east
      slope   12.5  burn       weir
      gap     1.5   clearcut   weir
      grove   11    untreated  spring

    """
  with_tool(() => {
    expect run_command("r.csv p.csv --budget 0") == CommandResult { stdout: expected }
  })
}

test "a name can't send control characters to the terminal" with scenarios {
  with_tool(() => {
    write_file(
      "p.csv",
      "patch,reach,area,treatment\na\u{1b}[2J,{each("weir", "\u{1b}")},1,b\u{1b}\n",
    )
    ended = run_command("r.csv p.csv --budget 0")
    expect not (ended.stdout + ended.stderr).contains("\u{1b}")
  })
}

test "a reader that goes away ends the tool with 141" with scenarios {
  with_tool(() => {
    process = start_command("r.csv p.csv --budget 0")
    process.close_output()
    expect process.wait_for_exit(1m) == 141
  })
}

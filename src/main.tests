// Runs the real main on a simulated machine. The tests in end_to_end/ use these helpers too.
import server/scenarios { CommandResult, run_command, start_command, write_file }

const reaches = """
  reach,flows_into,gauge
  mouth,,
  weir,mouth,existing
  east,weir,existing
  west,weir,possible
  spring,west,existing
  """

pub const patches = """
  patch,reach,area,treatment
  flat,mouth,3,salvage
  bench,weir,6,thin
  ridge,east,9,clearcut
  buffer,east,1,
  slope,west,12.5,burn
  gap,west,1.5,clearcut
  grove,spring,11,
  """

pub const example_reaches: Str = embed "../example/reaches.csv"
pub const example_patches: Str = embed "../example/patches.csv"

// Runs `scene` with `reaches` and `patches` as r.csv and p.csv.
pub fn with_tool(scene: fn()) {
  scenarios.run(main, autostart: false, files: [("r.csv", reaches), ("p.csv", patches)], scene)
}

pub fn run_on(stream: Str, land: Str, budget: Int, options: Str = "") -> CommandResult {
  write_file("r.csv", stream)
  write_file("p.csv", land)
  run_command("r.csv p.csv --budget {budget} {options}")
}

pub fn refusal(message: Str) -> CommandResult {
  CommandResult { exit_code: 2, stderr: "gauges: {message}\n" }
}

const reports: [(Str, Str)] = embed "end_to_end/reports/"

// A run that prints just what's in end_to_end/reports/NAME.txt.
pub fn whole_report(name: Str) -> CommandResult {
  (_, stdout) = reports.first_where(((file, _)) => file == "{name}.txt")
    else panic("there's no report called {name}")
  CommandResult { stdout }
}

test "the report accounts for every treatment, gauge and patch" with scenarios {
  expected = """
    Treatments: 1 isolated with a control, 0 isolated without one, 2 mixed, 1 unmeasured.
    Budget: 0 of 0 new gauges. There is no "cost" column, so each site counts as 1.
    No plan within the budget does better.

    New gauges: none

    Isolated treatments
      treatment  treated area  gauge           share  control
      clearcut   9 of 10.5     east (area 10)  90.0%  spring (area 11)

    Treatments still mixed
      gauge  its own area
      weir   burn 62.5%, thin 30.0%, clearcut 7.5% (isolated)

    Treated ground that no gauge measures
      treatment  area
      salvage    3 of 3

    Gauges
      gauge   status    own area  reading for its own area
      weir    existing  20        weir - east - spring
      east    existing  10        east
      spring  existing  11        spring

    Patches
      patch   area  treatment  gauge
      flat    3     salvage    (unmeasured)
      bench   6     thin       weir
      ridge   9     clearcut   east
      buffer  1     untreated  east
      slope   12.5  burn       weir
      gap     1.5   clearcut   weir
      grove   11    untreated  spring

    """
  with_tool(() => {
    expect run_command("r.csv p.csv --budget 0") == CommandResult { stdout: expected }
  })
}

test "a new gauge separates two treatments, and the rest of the budget is kept" with scenarios {
  expected = """
    Treatments: 3 isolated with a control, 0 isolated without one, 0 mixed, 1 unmeasured.
    Budget: 1 of 5 new gauges. There is no "cost" column, so each site counts as 1.
    No plan within the budget does better.

    New gauges
      site  cost
      west  1

    Isolated treatments
      treatment  treated area  gauge           share   control
      thin       6 of 6        weir (area 6)   100.0%  spring (area 11)
      clearcut   9 of 10.5     east (area 10)  90.0%   spring (area 11)
      burn       12.5 of 12.5  west (area 14)  89.2%   spring (area 11)

    Treatments still mixed: none
    """
  with_tool(() => {
    expect run_command("r.csv p.csv --budget 5").stdout.first_bytes(expected.size) == expected
  })
}

test "treatments that share a gauge are still mixed, though small plots isolate them"
    with scenarios {
  stream = """
    reach,flows_into,gauge,cost
    weir,,existing,
    a,weir,possible,500
    b,weir,possible,500
    """
  land = """
    patch,reach,area,treatment
    p1,a,0.1,burn
    p2,b,0.1,thinning
    p3,weir,100,burn
    p4,weir,100,thinning
    """
  expected = """
    Treatments: 0 isolated with a control, 2 isolated without one, 0 mixed, 0 unmeasured.
    Budget: 1000 of 1000 spent.
    No plan within the budget does better.

    New gauges
      site  cost
      a     500
      b     500

    Isolated treatments
      treatment  treated area  gauge         share   control
      burn       0.1 of 100.1  a (area 0.1)  100.0%  (none)
      thinning   0.1 of 100.1  b (area 0.1)  100.0%  (none)

    Treatments still mixed
      gauge  its own area
      weir   burn 50.0% (isolated), thinning 50.0% (isolated)

    Treated ground that no gauge measures: none

    Gauges
      gauge  status    own area  reading for its own area
      weir   existing  200       weir - a - b
      a      new       0.1       a
      b      new       0.1       b

    Patches
      patch  area  treatment  gauge
      p1     0.1   burn       a
      p2     0.1   thinning   b
      p3     100   burn       weir
      p4     100   thinning   weir

    """
  with_tool(() => {
    expect run_on(stream, land, budget: 1000) == CommandResult { stdout: expected }
  })
}

test "but a gauge that isolates one of them, or just dilutes one, isn't listed" with scenarios {
  stream = """
    reach,flows_into,gauge
    weir,,existing
    a,weir,existing
    b,weir,existing
    c,weir,existing
    """
  land = """
    patch,reach,area,treatment
    p1,a,9,burn
    p2,a,1,thinning
    p3,b,10,thinning
    p4,c,5,burn
    p5,c,5,
    p6,weir,2,burn
    p7,weir,3,thinning
    p8,weir,5,
    """
  expected = """
    Treatments: 0 isolated with a control, 2 isolated without one, 0 mixed, 0 unmeasured.
    Budget: 0 of 0 new gauges. There is no "cost" column, so each site counts as 1.
    No plan within the budget does better.

    New gauges: none

    Isolated treatments
      treatment  treated area  gauge        share   control
      burn       9 of 16       a (area 10)  90.0%   (none)
      thinning   10 of 14      b (area 10)  100.0%  (none)

    Treatments still mixed
      gauge  its own area
      weir   thinning 30.0% (isolated), burn 20.0% (isolated), untreated 50.0%

    Treated ground that no gauge measures: none

    Gauges
      gauge  status    own area  reading for its own area
      weir   existing  10        weir - a - b - c
      a      existing  10        a
      b      existing  10        b
      c      existing  10        c

    Patches
      patch  area  treatment  gauge
      p1     9     burn       a
      p2     1     thinning   a
      p3     10    thinning   b
      p4     5     burn       c
      p5     5     untreated  c
      p6     2     burn       weir
      p7     3     thinning   weir
      p8     5     untreated  weir

    """
  with_tool(() => {
    expect run_on(stream, land, budget: 0) == CommandResult { stdout: expected }
  })
}

test "a dash in a name can't be taken for a subtraction" with scenarios {
  gauges = """
    Gauges
      gauge         status    own area  reading for its own area
      weir          existing  0         weir - "east - upper" - east
      east - upper  existing  0         "east - upper"
      east          existing  0         east - upper
      upper         existing  0         upper

    """
  with_tool(() => {
    rows = ["weir,", "east - upper,weir", "east,weir", "upper,east"].map(row => "{row},existing\n")
    write_file("r.csv", "reach,flows_into,gauge\n{rows.join("")}")
    write_file("p.csv", "patch,reach,area,treatment\n")
    expect run_command("r.csv p.csv --budget 0").stdout.contains(gauges)
  })
}

test "nor can the longer dash that a word processor puts in its place" with scenarios {
  with_tool(() => {
    write_file("r.csv", "reach,flows_into,gauge\nweir,,existing\neast – upper,weir,existing\n")
    write_file("p.csv", "patch,reach,area,treatment\n")
    expect run_command("r.csv p.csv --budget 0").stdout.contains("weir - \"east – upper\"\n")
  })
}

test "files with no rows make an empty plan" with scenarios {
  with_tool(() => {
    write_file("r.csv", "reach,flows_into,gauge\n")
    write_file("p.csv", "patch,reach,area,treatment\n")
    expect run_command("r.csv p.csv --budget 2").stdout.ends_with("Gauges: none\n\nPatches: none\n")
  })
}

test "the share and the area ratio can be set" with scenarios {
  with_tool(() => {
    expect run_command("r.csv p.csv --budget 0 --share 91").stdout
      .contains("Isolated treatments: none\n")
    expect run_command("r.csv p.csv --budget 0 --area-ratio 1.09").stdout
      .contains("90.0%  (none)\n")
  })
}

test "an option that's out of range is refused" with scenarios {
  option = each("--share 50", "--share 101", "--share 0.8", "--area-ratio 0.5", "--effort 0")
  with_tool(() => {
    ended = run_command("r.csv p.csv --budget 0 {option}")
    expect ended.exit_code == 2 and ended.stdout == "" and ended.stderr.contains(option.cut(' ').0)
  })
}

test "a mistake in the input is reported with its file and line" with scenarios {
  with_tool(() => {
    expect run_command("r.csv x.csv --budget 0") == refusal("x.csv: no such file or folder")
    expect run_command("p.csv r.csv --budget 0")
      == refusal(`p.csv: line 1: there's no column called "flows_into"`)
    write_file("p.csv", "patch,reach,area,treatment\na,weir,1,\nb,north,1,\n")
    expect run_command("r.csv p.csv --budget 0")
      == refusal(`p.csv: line 3: there's no reach called "north"`)
  })
}

test "the message about a circle names a reach on it, and not one that flows into it"
    with scenarios {
  stream = """
    reach,flows_into,gauge
    weir,,existing
    spring,millrace,
    millrace,pond,possible
    pond,millrace,
    """
  with_tool(() => {
    expect run_on(stream, "patch,reach,area,treatment\np1,weir,20,burn\n", budget: 1)
      == refusal(`r.csv: line 4: the water from reach "millrace" runs in a circle`)
  })
}

test "a name can't send control characters to the terminal" with scenarios {
  with_tool(() => {
    write_file(
      "p.csv",
      "patch,reach,area,treatment\na\u{1b}[2J,{each("weir", "\u{1b}")},1,b\u{1b}\n",
    )
    ended = run_command("r.csv p.csv --budget 0")
    expect not (ended.stdout + ended.stderr).contains("\u{1b}")
  })
}

test "a reader that goes away ends the tool with 141" with scenarios {
  with_tool(() => {
    process = start_command("r.csv p.csv --budget 0")
    process.close_output()
    expect process.wait_for_exit(1m) == 141
  })
}

const readme: [u8] = embed "../README.md"

test "the example prints what the README shows" with scenarios {
  options = each("", "--gauge-error 5")
  with_tool(() => {
    write_file("r.csv", example_reaches)
    write_file("p.csv", example_patches)
    (shown, rest) =
      run_command("r.csv p.csv --budget 21000 {options}").stdout.cut_text("\nPatches\n")
    expect rest is not none and readme.contains("```text\n{shown}```")
  })
}

test "with poorer gauges, the example does without north_fork, as the README says" with scenarios {
  stream = example_reaches
  land = example_patches
  with_tool(() => {
    expect run_on(stream, land, budget: 21000, options: "--gauge-error 7.5 --max-error 33.9").stdout
      .contains("north_fork (area 25, error 33.9%)")
    printed = run_on(stream, land, budget: 21000, options: "--gauge-error 7.5").stdout
    expect not printed.contains("north_fork") and printed.contains("main_weir  thinning 25.5%")
  })
}

// Which gauges are built, and what the report says of them.
import server/scenarios { run_command, write_file }
import ../main { run_on, whole_report, with_tool }
import ../tables { column, rows }

test "a new gauge separates two treatments, and the rest of the budget is kept" with scenarios {
  with_tool(() => {
    ended = run_command("r.csv p.csv --budget 5")
    expect rows(ended.stdout, "New gauges") == [["west", "1"]]
    expect ended == whole_report("budget_kept")
  })
}

test "the share and the area ratio can be set" with scenarios {
  with_tool(() => {
    expect run_command("r.csv p.csv --budget 0 --share 91").stdout
      .contains("Isolated treatments: none\n")
    expect run_command("r.csv p.csv --budget 0 --area-ratio 1.09").stdout
      .contains("90.0%  (none)\n")
  })
}

test "files with no rows make an empty plan" with scenarios {
  with_tool(() => {
    write_file("r.csv", "reach,flows_into,gauge\n")
    write_file("p.csv", "patch,reach,area,treatment\n")
    expect run_command("r.csv p.csv --budget 2").stdout.ends_with("Gauges: none\n\nPatches: none\n")
  })
}

test "treatments that share a gauge are still mixed, though small plots isolate them"
    with scenarios {
  stream = """
    reach,flows_into,gauge,cost
    weir,,existing,
    a,weir,possible,500
    b,weir,possible,500
    """
  land = """
    patch,reach,area,treatment
    p1,a,0.1,burn
    p2,b,0.1,thinning
    p3,weir,100,burn
    p4,weir,100,thinning
    """
  with_tool(() => {
    ended = run_on(stream, land, budget: 1000)
    expect rows(ended.stdout, "Treatments still mixed")
      == [["weir", "burn 50.0% (isolated), thinning 50.0% (isolated)"]]
    expect ended == whole_report("small_plots")
  })
}

test "a gauge that isolates one of its treatments, or dilutes an isolated one, isn't mixed"
    with scenarios {
  stream = """
    reach,flows_into,gauge
    weir,,existing
    a,weir,existing
    b,weir,existing
    c,weir,existing
    """
  land = """
    patch,reach,area,treatment
    p1,a,9,burn
    p2,a,1,thinning
    p3,b,10,thinning
    p4,c,5,burn
    p5,c,5,
    p6,weir,2,burn
    p7,weir,3,thinning
    p8,weir,5,
    """
  with_tool(() => {
    ended = run_on(stream, land, budget: 0)
    expect column(ended.stdout, "Treatments still mixed", "gauge") == ["weir"]
    expect ended == whole_report("not_mixed")
  })
}

test "a dash in a name can't be taken for a subtraction" with scenarios {
  gauges = """
    Gauges
      gauge         status    own area  reading for its own area
      weir          existing  0         weir - "east - upper" - east
      east - upper  existing  0         "east - upper"
      east          existing  0         east - upper
      upper         existing  0         upper

    """
  with_tool(() => {
    rows = ["weir,", "east - upper,weir", "east,weir", "upper,east"].map(row => "{row},existing\n")
    write_file("r.csv", "reach,flows_into,gauge\n{rows.join("")}")
    write_file("p.csv", "patch,reach,area,treatment\n")
    expect run_command("r.csv p.csv --budget 0").stdout.contains(gauges)
  })
}

test "the longer dash of a word processor can't be taken for a subtraction" with scenarios {
  with_tool(() => {
    write_file("r.csv", "reach,flows_into,gauge\nweir,,existing\neast – upper,weir,existing\n")
    write_file("p.csv", "patch,reach,area,treatment\n")
    expect run_command("r.csv p.csv --budget 0").stdout.contains("weir - \"east – upper\"\n")
  })
}

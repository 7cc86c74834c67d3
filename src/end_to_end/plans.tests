// Which gauges are built, and what the report says of them.
import server/scenarios { run_command, write_file }
import ../main { run_on, whole_report, with_tool }
import ../tables { column, rows }

test "a new gauge separates two treatments, and the rest of the budget is kept" with scenarios {
  with_tool(() => {
    ended = run_command("r.csv p.csv --budget 5")
    expect rows(ended.stdout, "New gauges") == [["west", "1"]]
    expect ended == whole_report("budget_kept")
  })
}

test "the share and the area ratio can be set" with scenarios {
  with_tool(() => {
    expect run_command("r.csv p.csv --budget 0 --share 91").stdout
      .contains("Isolated treatments: none\n")
    expect run_command("r.csv p.csv --budget 0 --area-ratio 1.09").stdout
      .contains("90.0%  (none)\n")
  })
}

test "files with no rows make an empty plan" with scenarios {
  with_tool(() => {
    write_file("r.csv", "reach,flows_into,gauge\n")
    write_file("p.csv", "patch,reach,area,treatment\n")
    expect run_command("r.csv p.csv --budget 2").stdout.ends_with("Gauges: none\n\nPatches: none\n")
  })
}

test "treatments that share a gauge are still mixed, though small plots isolate them"
    with scenarios {
  stream = """
    reach,flows_into,gauge,cost
    weir,,existing,
    a,weir,possible,500
    b,weir,possible,500
    """
  land = """
    patch,reach,area,treatment
    p1,a,0.1,burn
    p2,b,0.1,thinning
    p3,weir,100,burn
    p4,weir,100,thinning
    """
  with_tool(() => {
    ended = run_on(stream, land, budget: 1000)
    expect rows(ended.stdout, "Treatments still mixed")
      == [["weir", "burn 50.0% (isolated), thinning 50.0% (isolated)"]]
    expect ended == whole_report("small_plots")
  })
}

test "a gauge that isolates one of its treatments, or dilutes an isolated one, isn't mixed"
    with scenarios {
  stream = """
    reach,flows_into,gauge
    weir,,existing
    a,weir,existing
    b,weir,existing
    c,weir,existing
    """
  land = """
    patch,reach,area,treatment
    p1,a,9,burn
    p2,a,1,thinning
    p3,b,10,thinning
    p4,c,5,burn
    p5,c,5,
    p6,weir,2,burn
    p7,weir,3,thinning
    p8,weir,5,
    """
  with_tool(() => {
    ended = run_on(stream, land, budget: 0)
    expect column(ended.stdout, "Treatments still mixed", "gauge") == ["weir"]
    expect ended == whole_report("not_mixed")
  })
}

test "a dash in a name can't be taken for a subtraction" with scenarios {
  gauges = """
    Gauges
      gauge         status    own area  reading for its own area
      weir          existing  0         weir - "east - upper" - east
      east - upper  existing  0         "east - upper"
      east          existing  0         east - upper
      upper         existing  0         upper

    """
  with_tool(() => {
    rows = ["weir,", "east - upper,weir", "east,weir", "upper,east"].map(row => "{row},existing\n")
    write_file("r.csv", "reach,flows_into,gauge\n{rows.join("")}")
    write_file("p.csv", "patch,reach,area,treatment\n")
    expect run_command("r.csv p.csv --budget 0").stdout.contains(gauges)
  })
}

test "the longer dash of a word processor can't be taken for a subtraction" with scenarios {
  with_tool(() => {
    write_file("r.csv", "reach,flows_into,gauge\nweir,,existing\neast – upper,weir,existing\n")
    write_file("p.csv", "patch,reach,area,treatment\n")
    expect run_command("r.csv p.csv --budget 0").stdout.contains("weir - \"east – upper\"\n")
  })
}

test "a share or a ratio that's just met is enough, and one that's just missed isn't"
    with scenarios {
  stream = """
    reach,flows_into,gauge,cost
    alder,,existing,
    birch,,existing,
    cedar,,existing,
    fern,,existing,
    """
  land = """
    patch,reach,area,treatment
    p1,alder,18,burn
    p2,alder,2,
    p3,birch,17.999,thinning
    p4,birch,2.001,
    p5,cedar,30,
    p6,fern,19.999,gaps
    """
  with_tool(() => {
    ended = run_on(stream, land, budget: 0, options: "--share 90 --area-ratio 1.5")
    expect column(ended.stdout, "Isolated treatments", "control") == ["cedar (area 30)", "(none)"]
    expect rows(ended.stdout, "Treatments still mixed")
      == [["birch", "thinning 89.9%, untreated 10.0%"]]
    expect ended == whole_report("on_the_thresholds")
  })
}

test "one treatment with a control is built in preference to three without" with scenarios {
  stream = """
    reach,flows_into,gauge,cost
    weir,,,
    alder,weir,possible,1000
    birch,weir,possible,1500
    fern,weir,possible,1500
    cedar,weir,possible,3000
    """
  land = """
    patch,reach,area,treatment
    p1,alder,20,burn
    p2,birch,21,thinning
    p3,fern,22,gaps
    p4,cedar,24,none
    """
  with_tool(() => {
    ended = run_on(stream, land, budget: 4000)
    expect column(ended.stdout, "New gauges", "site") == ["alder", "cedar"]
    expect ended == whole_report("control_first")
  })
}

test "at the same cost, fewer gauges are built, and a free one that adds nothing isn't"
    with scenarios {
  stream = """
    reach,flows_into,gauge,cost
    weir,,existing,
    fork,weir,possible,3000
    left,fork,possible,1500
    right,fork,possible,1500
    spare,weir,possible,0
    west,,existing,
    """
  land = """
    patch,reach,area,treatment
    p1,weir,20,burn
    p2,left,15,
    p3,right,15,
    p4,spare,1,
    p5,west,25,
    """
  with_tool(() => {
    ended = run_on(stream, land, budget: 9000)
    expect column(ended.stdout, "New gauges", "site") == ["fork"]
    expect ended == whole_report("fewest_gauges")
  })
}

test "a trace of a treatment spoils a control, and is printed as under a tenth of a percent"
    with scenarios {
  stream = """
    reach,flows_into,gauge
    mouth,,
    stem,mouth,possible
    north,stem,possible
    south,stem,possible
    seep,stem,possible
    """
  land = """
    patch,reach,area,treatment
    p1,mouth,5,clearcut
    p2,stem,40,clearcut
    p3,north,35,
    p4,south,90,
    p5,south,0.05,road
    p6,seep,2,
    """
  with_tool(() => {
    ended = run_on(stream, land, budget: 3, options: "--effort 1")
    expect rows(ended.stdout, "Treatments still mixed")
      == [["south", "road <0.1%, untreated 99.9%"]]
    expect ended == whole_report("trace")
  })
}

test "a spreadsheet's untidy files are read, and awkward names are quoted in a subtraction"
    with scenarios {
  stream = [
    `Gauge,Notes,Reach,Flows_Into`,
    `Existing,"steep, wet",east - upper,weir`,
    `,,,`,
    `existing,,weir,`,
    `existing,,"6"" flume",weir`,
    `existing,,W-3,weir`,
  ].join("\r\n") + "\r\n"
  land = [
    `Treatment,Area,Reach,Patch`,
    `burn,12.5,weir,a`,
    `Untreated,14,east - upper,b`,
    "",
    `Burn,9,"6"" flume",c`,
    `,30, W-3 ,d`,
  ].join("\r\n") + "\r\n"
  with_tool(() => {
    ended = run_on(stream, land, budget: 0)
    expect column(ended.stdout, "Isolated treatments", "treatment") == ["burn", "Burn"]
    expect ended.stdout.contains(`weir - "east - upper" - "6"" flume" - W-3`)
    expect ended == whole_report("untidy_files")
  })
}

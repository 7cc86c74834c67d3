// What a treatment cell is taken to mean, and which cells are refused.
import server/scenarios { CommandResult, run_command, write_file }
import ../main { patches, refusal, run_on, whole_report, with_tool }
import ../tables { column }

test "untreated ground stays so, whatever can't be seen in its cell" with scenarios {
  cell = each("\u{a0}", "control\u{a0}", "\u{200b}none")
  with_tool(() => {
    expected = run_command("r.csv p.csv --budget 0")
    write_file("p.csv", patches.replace("spring,11,", "spring,11,{cell}"))
    expect run_command("r.csv p.csv --budget 0") == expected
  })
}

test "names that look the same are one treatment" with scenarios {
  twin = each("e\u{301}claircie forte", "éclair\u{ad}cie forte", "éclaircie\u{a0}forte")
  with_tool(() => {
    write_file("p.csv", "patch,reach,area,treatment\na,east,1,éclaircie forte\nb,east,1,{twin}\n")
    expect run_command("r.csv p.csv --budget 0").stdout.contains("éclaircie forte  2 of 2")
  })
}

test "a mark for a missing value is refused as a treatment" with scenarios {
  (cell, mark) = each(("NA", "NA"), (`" <Null> "`, "<Null>"))
  stream = "reach,flows_into,gauge\nweir,,existing\nalder,weir,possible\n"
  land = "patch,reach,area,treatment\nhill,alder,10,burn\nvalley,weir,10,{cell}\n"
  message = "p.csv: line 3: \"{mark}\" marks a missing value: "
    + "leave the cell blank for untreated ground, or give the treatment another name"
  with_tool(() => { expect run_on(stream, land, budget: 1) == refusal(message) })
}

test "NA-2 is a treatment, and a reach or a patch may be called NA" with scenarios {
  stream = """
    reach,flows_into,gauge
    weir,,existing
    NA,weir,possible
    """
  land = """
    patch,reach,area,treatment
    NA,NA,10,NA-2
    valley,weir,10,
    """
  with_tool(() => {
    ended = run_on(stream, land, budget: 1)
    expect column(ended.stdout, "Isolated treatments", "treatment") == ["NA-2"]
    expect ended == whole_report("named_na")
  })
}

fn refusal_of_control(line: Int, cell: Str) -> CommandResult {
  advice = "leave the cell blank for untreated ground, or give the treatment another name"
  refusal("p.csv: line {line}: \"{cell}\" looks like untreated ground: {advice}")
}

test "a numbered control is refused as a treatment" with scenarios {
  stream = """
    reach,flows_into,gauge
    a,,existing
    b,,existing
    c,,existing
    d,,existing
    """
  land = """
    patch,reach,area,treatment
    p1,a,20,burn_1
    p2,b,20,burn_2
    p3,c,20,control_1
    p4,d,20,control_2
    """
  with_tool(() => {
    expect run_on(stream, land, budget: 0) == refusal_of_control(4, "control_1")
  })
}

test "\"Reference\" is refused as a treatment, even on the reference's own patch" with scenarios {
  stream = "reach,flows_into,gauge\nweir,,existing\nalder,weir,existing\neast,,existing\n"
  land = "patch,reach,area,treatment\np1,weir,21,\np2,alder,20,burn\np3,east,26,Reference\n"
  with_tool(() => {
    expect run_on(stream, land, budget: 0, options: "--reference east")
      == refusal_of_control(4, "Reference")
  })
}

test "names and numbers that only resemble the refused ones are read as they're written"
    with scenarios {
  stream = """
    reach,flows_into,gauge,cost
    weir,,existing,1.000
    alder,weir,possible,9000.00
    cedar,weir,possible,4500.0000
    fern,weir,existing,
    """
  land = """
    patch,reach,area,treatment
    p1,alder,20.500,control burn
    p2,cedar,22,Control
    p3,fern,18,weed_control_1
    p4,weir,90,untreated
    p5,weir,10,control_a
    """
  with_tool(() => {
    write_file("r.csv", stream)
    write_file("p.csv", land)
    ended = run_command("r.csv p.csv --budget 13500.50")
    expect column(ended.stdout, "Patches", "treatment")
      == ["control burn", "untreated", "weed_control_1", "untreated", "control_a"]
    expect ended.stdout.contains("Budget: 13500 of 13500.5 spent.")
    expect ended == whole_report("near_misses")
  })
}

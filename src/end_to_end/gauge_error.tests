// --gauge-error and --max-error: which subtractions a plan may rely on.
import server/scenarios { run_command }
import ../main { refusal, run_on, whole_report, with_tool }
import ../tables { column, rows }

test "a dearer gauge is built where a cheap subtraction is too uncertain" with scenarios {
  stream = """
    reach,flows_into,gauge,cost
    weir,,existing,
    lower,weir,possible,2000
    upper,lower,possible,2000
    east,weir,possible,6000
    west,weir,existing,
    """
  land = """
    patch,reach,area,treatment
    valley,weir,30,
    strip,lower,10,burn
    headwaters,upper,200,
    east_hill,east,16,burn
    west_hill,west,15,
    """
  with_tool(() => {
    ended = run_on(stream, land, budget: 6000, options: "--gauge-error 5")
    expect rows(ended.stdout, "New gauges") == [["east", "6000"]]
    expect ended == whole_report("dearer_gauge")
  })
}

test "without --gauge-error, any amount may be subtracted and the error column is ignored"
    with scenarios {
  stream = """
    reach,flows_into,gauge,cost,error
    weir,,existing,,leaks
    lower,weir,possible,2000,50
    upper,lower,possible,2000,
    east,weir,possible,6000,
    west,weir,existing,,
    """
  land = """
    patch,reach,area,treatment
    valley,weir,30,
    strip,lower,10,burn
    headwaters,upper,200,
    east_hill,east,16,burn
    west_hill,west,15,
    """
  with_tool(() => {
    ended = run_on(stream, land, budget: 6000)
    expect rows(ended.stdout, "New gauges") == [["lower", "2000"], ["upper", "2000"]]
    expect ended == whole_report("errors_ignored")
  })
}

test "an error on the limit is within it, and one just over is too uncertain" with scenarios {
  stream = """
    reach,flows_into,gauge
    a,,existing
    a_top,a,existing
    b,,existing
    b_top,b,existing
    c,,existing
    c_top,c,existing
    """
  land = """
    patch,reach,area,treatment
    p1,a,10,burn
    p2,a_top,20,
    p3,b,10,thinning
    p4,b_top,20.000001,
    p5,c,10,
    p6,c_top,90,
    """
  with_tool(() => {
    ended = run_on(stream, land, budget: 0, options: "--gauge-error 5")
    expect column(ended.stdout, "Isolated treatments", "gauge") == ["a (area 10, error 25.0%)"]
    expect rows(ended.stdout, "Too uncertain to use (error over 25%)")[0]
      == ["b", "thinning", "25.1%"]
    expect ended == whole_report("error_on_the_limit")
  })
}

test "an accurate gauge is built just to keep a poor one out of a subtraction" with scenarios {
  stream = """
    reach,flows_into,gauge,cost,error
    weir,,existing,,2
    flume,weir,possible,5000,1.5
    old_staff,flume,existing,,20
    bog,old_staff,,,unknown
    west,,existing,,
    """
  land = """
    patch,reach,area,treatment
    hill,weir,20,burn
    headwaters,bog,60,
    west_hill,west,25,
    """
  with_tool(() => {
    ended = run_on(stream, land, budget: 5000, options: "--gauge-error 7.5 --max-error 12.5")
    expect rows(ended.stdout, "New gauges") == [["flume", "5000"]]
    expect ended == whole_report("accurate_gauge")
  })
}

test "a treatment that's too uncertain isn't counted as mixed" with scenarios {
  stream = """
    reach,flows_into,gauge
    mouth,,
    weir,mouth,existing
    middle,weir,existing
    upper,middle,existing
    top,upper,existing
    side,,existing
    east,,existing
    """
  land = """
    patch,reach,area,treatment
    p1,weir,9,burn
    p2,weir,1,thinning
    p3,middle,8,gaps
    p4,middle,2,
    p5,upper,10,clearcut
    p6,top,100,
    p7,side,5,gaps
    p8,side,5,
    p9,east,60,clearcut
    p10,mouth,3,salvage
    """
  with_tool(() => {
    ended = run_on(stream, land, budget: 0, options: "--gauge-error 5 --max-error 50")
    expect ended.stdout.contains("2 too uncertain, 1 mixed")
    expect ended == whole_report("too_uncertain")
  })
}

test "a site's own error can rule it out" with scenarios {
  stream = """
    reach,flows_into,gauge,cost,error
    weir,,existing,,
    near,weir,possible,1000,20
    far,near,possible,4000,2
    """
  land = """
    patch,reach,area,treatment
    hill,weir,10,burn
    bank,near,2,
    headwaters,far,15,
    """
  with_tool(() => {
    ended = run_on(stream, land, budget: 4000, options: "--gauge-error 5")
    expect rows(ended.stdout, "New gauges") == [["far", "4000"]]
    expect ended == whole_report("poor_site")
  })
}

test "--max-error is refused without --gauge-error" with scenarios {
  with_tool(() => {
    expect run_command("r.csv p.csv --budget 0 --max-error 25")
      == refusal("--max-error needs --gauge-error (see --help)")
  })
}

test "an error or a limit that can't be used is refused" with scenarios {
  malformed = " has to be a number with at most 1 decimal places"
  (options, message) = each(
    ("--gauge-error=-0.1", "--gauge-error: has to be a percentage from 0 to 100"),
    ("--gauge-error 100.1", "--gauge-error: has to be a percentage from 0 to 100"),
    ("--gauge-error 5 --max-error=-0.1", "--max-error: has to be 0 or more"),
    ("--gauge-error 2.55", "--gauge-error{malformed}"),
    ("--gauge-error 5%", "--gauge-error{malformed}"),
    ("--gauge-error 5 --max-error 2.55", "--max-error{malformed}"),
    ("--gauge-error 5 --max-error 25%", "--max-error{malformed}"),
  )
  with_tool(() => {
    expect run_command("r.csv p.csv --budget 0 {options}") == refusal("{message} (see --help)")
  })
}

test "an error may be 0 or 100, and a limit 0 or far over 100" with scenarios {
  (options, error) = each(
    ("--gauge-error 0 --max-error 0", "0.0%"),
    ("--gauge-error 100 --max-error 900000000000000000", "100.0%"),
  )
  with_tool(() => {
    expect run_command("r.csv p.csv --budget 0 {options}").stdout
      .contains("east (area 10, error {error})  90.0%  spring (area 11, error {error})\n")
  })
}

test "a mistake in the error column is reported with its file and line" with scenarios {
  land = "patch,reach,area,treatment\nhill,weir,10,burn\n"
  with_tool(() => {
    stream = "reach,flows_into,gauge,Error (%)\nweir,,existing,10\n"
    expect run_on(stream, land, budget: 0, options: "--gauge-error 5")
      == refusal(`r.csv: line 1: the column "Error (%)" can't be used unless you call it "error"`)

    in_percent = "reach,flows_into,gauge,error\nweir,,existing,10%\n"
    message = "r.csv: line 2: the error has to be blank or a number from 0 to 100, "
      + "with at most 1 decimal place and no % sign"
    expect run_on(in_percent, land, budget: 0, options: "--gauge-error 5") == refusal(message)
  })
}

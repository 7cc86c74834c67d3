// Mistakes in the files and the options. Those in costs, treatments' names, errors and references
// are with the other tests of each.
import server/scenarios { run_command, write_file }
import ../main { refusal, run_on, with_tool }

test "an option that's out of range is refused" with scenarios {
  option = each("--share 50", "--share 101", "--share 0.8", "--area-ratio 0.5", "--effort 0")
  with_tool(() => {
    ended = run_command("r.csv p.csv --budget 0 {option}")
    expect ended.exit_code == 2 and ended.stdout == "" and ended.stderr.contains(option.cut(' ').0)
  })
}

test "a mistake in the input is reported with its file and line" with scenarios {
  with_tool(() => {
    expect run_command("r.csv x.csv --budget 0") == refusal("x.csv: no such file or folder")
    expect run_command("p.csv r.csv --budget 0")
      == refusal(`p.csv: line 1: there's no column called "flows_into"`)
    write_file("p.csv", "patch,reach,area,treatment\na,weir,1,\nb,north,1,\n")
    expect run_command("r.csv p.csv --budget 0")
      == refusal(`p.csv: line 3: there's no reach called "north"`)
  })
}

test "the message about a circle names a reach on it, and not one that flows into it"
    with scenarios {
  stream = """
    reach,flows_into,gauge
    weir,,existing
    spring,millrace,
    millrace,pond,possible
    pond,millrace,
    """
  with_tool(() => {
    expect run_on(stream, "patch,reach,area,treatment\np1,weir,20,burn\n", budget: 1)
      == refusal(`r.csv: line 4: the water from reach "millrace" runs in a circle`)
  })
}

test "a reach that's listed twice is refused" with scenarios {
  stream = """
    reach,flows_into,gauge,cost
    weir,,existing,
    alder,weir,possible,4000
    alder,weir,possible,4500
    """
  land = """
    patch,reach,area,treatment
    p1,alder,20,burn
    """
  with_tool(() => {
    expect run_on(stream, land, budget: 5000)
      == refusal(`r.csv: line 4: reach "alder" is already on line 3`)
  })
}

test "a patch is refused if its reach is spelled in another case" with scenarios {
  stream = """
    reach,flows_into,gauge,cost
    weir,,existing,
    alder,weir,possible,4000
    """
  land = """
    patch,reach,area,treatment
    p1,weir,20,
    p2,Alder,20,burn
    """
  with_tool(() => {
    expect run_on(stream, land, budget: 5000)
      == refusal(`p.csv: line 3: there's no reach called "Alder"`)
  })
}

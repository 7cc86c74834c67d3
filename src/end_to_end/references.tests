// --reference: which control a treatment takes, and why a reference is passed over.
import server/scenarios { CommandResult, run_command }
import ../main { refusal, run_on, whole_report, with_tool }
import ../tables { column, rows }

const reference_reaches: Str = embed "../../example/reference/reaches.csv"
const reference_patches: Str = embed "../../example/reference/patches.csv"

fn controls(ended: CommandResult) -> List<Text> {
  column(ended.stdout, "Isolated treatments", "control")
}

test "a treatment takes the reference, though another gauge is closer in size" with scenarios {
  with_tool(() => {
    ended = run_on(reference_reaches, reference_patches, budget: 5000, options: "--reference east")
    expect controls(ended) == ["east (reference, area 26)"]
    expect ended == whole_report("reference_preferred")
  })
}

test "a reference is shown with its error" with scenarios {
  with_tool(() => {
    ended = run_on(
      reference_reaches,
      reference_patches,
      budget: 5000,
      options: "--gauge-error 4 --reference east",
    )
    expect controls(ended) == ["east (reference, area 26, error 4.0%)"]
    expect ended == whole_report("reference_with_error")
  })
}

test "each treatment takes the reference that's closest to it in size" with scenarios {
  stream = """
    reach,flows_into,gauge
    alder,,existing
    birch,,existing
    old_north,,existing
    old_south,,existing
    pine,,existing
    """
  land = """
    patch,reach,area,treatment
    a,alder,20,burn
    b,birch,30,thinning
    n,old_north,17,
    s,old_south,33,
    p,pine,20,
    """
  with_tool(() => {
    ended = run_on(stream, land, budget: 0, options: "--reference old_south --reference old_north")
    expect controls(ended) == ["old_north (reference, area 17)", "old_south (reference, area 33)"]
    expect ended == whole_report("closest_reference")
  })
}

test "of two references that are as close, a treatment takes the one that's listed first"
    with scenarios {
  stream = """
    reach,flows_into,gauge
    fern,,existing
    large,,existing
    small,,existing
    same,,existing
    """
  land = """
    patch,reach,area,treatment
    f,fern,12,clearcut
    s,small,8,
    l,large,18,
    m,same,12,
    """
  options = each(
    "--reference small --reference large --reference small",
    "--reference large --reference small",
  )
  with_tool(() => {
    ended = run_on(stream, land, budget: 0, options)
    expect controls(ended) == ["large (reference, area 18)"]
    expect ended == whole_report("tied_references")
  })
}

test "a reference's name is matched as it would be in the files" with scenarios {
  stream = """
    reach,flows_into,gauge
    Watershed 2,,existing
    Watershed 3,,existing
    Watershed 6,,existing
    """
  land = """
    patch,reach,area,treatment
    w2,Watershed 2,15.6,clearcut
    w3,Watershed 3,24.4,
    w6,Watershed 6,13.2,
    """
  with_tool(() => {
    ended = run_on(stream, land, budget: 0, options: "--reference ' Watershed  3'")
    expect controls(ended) == ["Watershed 3 (reference, area 24.4)"]
    expect ended == whole_report("reference_with_spaces")
  })
}

test "a reference isn't shown if no treatment is isolated" with scenarios {
  stream = """
    reach,flows_into,gauge
    weir,,existing
    east,weir,existing
    """
  land = """
    patch,reach,area,treatment
    a,weir,10,burn
    b,weir,10,thinning
    e,east,20,
    """
  with_tool(() => {
    ended = run_on(stream, land, budget: 0, options: "--reference east")
    expect not ended.stdout.lower_ascii().contains("reference")
    expect ended == whole_report("unused_reference")
  })
}

test "a treated reference isn't a control, and isn't marked where it isolates" with scenarios {
  with_tool(() => {
    expect run_command("r.csv p.csv --budget 0 --reference east").stdout
      .contains("east (area 10)  90.0%  spring (area 11)\n")
  })
}

test "a reference that doesn't qualify as a control only adds the reason" with scenarios {
  (options, name, reason) = each(
    ("--area-ratio 1.29", "east", "not similar in size"),
    ("--gauge-error 5", "main_weir", "error over the limit"),  // Its error is 26.9%.
  )
  added = """
    References passed over
      treatment  gauge  reference  reason
      burn       west   {name.pad_end(9)}  {reason}
    """
  with_tool(() => {
    usual = run_on(reference_reaches, reference_patches, budget: 5000, options)
    expect usual.stdout.starts_with("Treatments: 1 isolated with a control")
    var sections = usual.stdout.split_text("\n\n").map(part => "{part}")
    sections.insert(3, added)
    expect run_command("r.csv p.csv --budget 5000 {options} --reference {name}")
      == CommandResult { stdout: sections.join("\n\n") }
  })
}

test "the report says why a treatment doesn't take the reference" with scenarios {
  stream = """
    reach,flows_into,gauge,cost
    main_weir,,existing,
    alder,main_weir,possible,4000
    east,,existing,
    south,,existing,
    """
  land = """
    patch,reach,area,treatment
    p1,main_weir,21,
    p2,alder,20,burn
    p3,east,41,
    p4,south,50,thinning
    """
  with_tool(() => {
    ended = run_on(stream, land, budget: 5000, options: "--reference east")
    expect rows(ended.stdout, "References passed over")
      == [["burn", "alder", "east", "not similar in size"]]
    expect ended == whole_report("reference_passed_over")
  })
}

test "the report gives the first true reason for each reference, in the order of the gauges"
    with scenarios {
  stream = """
    reach,flows_into,gauge,error
    alder,,existing,
    fern,,existing,
    big,,existing,
    old,,existing,40
    road,,existing,40
    dry,,existing,
    cedar,,existing,
    """
  land = """
    patch,reach,area,treatment
    p1,alder,20,burn
    p2,fern,4,gaps
    p3,big,90,
    p4,old,100,
    p5,road,19.9,
    p6,road,0.1,burn
    p7,cedar,24,
    """
  named = "--reference dry --reference road --reference old --reference big"
  with_tool(() => {
    ended = run_on(stream, land, budget: 0, options: "--gauge-error 5 {named}")
    expect rows(ended.stdout, "References passed over")[..4] == [
      ["burn", "alder", "big", "not similar in size"],
      ["burn", "alder", "old", "error over the limit"],
      ["burn", "alder", "road", "treated ground"],
      ["burn", "alder", "dry", "no own area"],
    ]
    expect ended == whole_report("every_reason")
  })
}

test "a reference that's no reach, or has no existing gauge, is refused" with scenarios {
  (name, message) =
    each(("East", `there's no reach called "East"`), ("west", `reach "west" has no existing gauge`))
  with_tool(() => {
    expect run_on(reference_reaches, reference_patches, budget: 5000, options: "--reference {name}")
      == refusal("--reference: {message}")
  })
}

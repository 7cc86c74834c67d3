// Keeps README.md's examples true.
import server/scenarios { run_command, write_file }
import ../main { example_patches, example_reaches, run_on, with_tool }

const readme: [u8] = embed "../../README.md"

test "the example prints what the README shows" with scenarios {
  options = each("", "--gauge-error 5")
  with_tool(() => {
    write_file("r.csv", example_reaches)
    write_file("p.csv", example_patches)
    (shown, rest) =
      run_command("r.csv p.csv --budget 21000 {options}").stdout.cut_text("\nPatches\n")
    expect rest is not none and readme.contains("```text\n{shown}```")
  })
}

test "with poorer gauges, the example does without north_fork, as the README says" with scenarios {
  stream = example_reaches
  land = example_patches
  with_tool(() => {
    expect run_on(stream, land, budget: 21000, options: "--gauge-error 7.5 --max-error 33.9").stdout
      .contains("north_fork (area 25, error 33.9%)")
    printed = run_on(stream, land, budget: 21000, options: "--gauge-error 7.5").stdout
    expect not printed.contains("north_fork") and printed.contains("main_weir  thinning 25.5%")
  })
}

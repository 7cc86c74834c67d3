// Keeps README.md's examples true.
import server/scenarios { run_command, write_file }
import ../main { example_patches, example_reaches, run_on, with_tool }

const readme: Str = embed "../../README.md"
const examples: [(Str, Str)] = embed "../../example/"

test "every command in the README runs as shown, and prints the block that follows it"
    with scenarios {
  blocks = readme.split_text("```")
  with_tool(() => {
    for (name, contents) in examples { write_file("example/{name}", contents) }
    var commands = 0
    for at, block in blocks {
      arguments = block.strip_prefix("sh\ntmp/main ") else continue
      shown = blocks[at + 2].strip_prefix("text\n") else panic("no output follows {arguments}")
      ended = run_command(arguments.replace("\\\n", "").trim())
      expect ended.exit_code == 0 and ended.stdout.contains(shown)
      commands += 1
    }

    expect commands == readme.count("tmp/main")
  })
}

test "the README shows the example's files as they are" {
  expect readme.contains("```csv\n{each(example_reaches, example_patches)}```")
}

test "the example prints what the README shows" with scenarios {
  options = each("", "--gauge-error 5")
  with_tool(() => {
    write_file("r.csv", example_reaches)
    write_file("p.csv", example_patches)
    (shown, rest) =
      run_command("r.csv p.csv --budget 21000 {options}").stdout.cut_text("\nPatches\n")
    expect rest is not none and readme.contains("```text\n{shown}```")
  })
}

test "with poorer gauges, the example does without north_fork, as the README says" with scenarios {
  (stream, land) = (example_reaches, example_patches)
  with_tool(() => {
    expect run_on(stream, land, budget: 21000, options: "--gauge-error 7.5 --max-error 33.9").stdout
      .contains("north_fork (area 25, error 33.9%)")
    printed = run_on(stream, land, budget: 21000, options: "--gauge-error 7.5").stdout
    expect not printed.contains("north_fork") and printed.contains("main_weir  thinning 25.5%")
  })
}

// Costs and the budget: finding the column, and reading the amounts.
import random
import server/scenarios { CommandResult, run_command, write_file }
import ../main { example_patches, example_reaches, refusal, run_on, whole_report, with_tool }

test "with no cost column, the report says that it counts gauges" with scenarios {
  stream = """
    reach,flows_into,gauge,price
    weir,,existing,
    alder,weir,possible,4000
    """
  land = """
    patch,reach,area,treatment
    hill,alder,10,burn
    valley,weir,12,
    """
  with_tool(() => {
    ended = run_on(stream, land, budget: 3000)
    expect ended.stdout.contains("Budget: 1 of 3000 new gauges.")
    expect ended == whole_report("no_cost_column")
  })
}

test "notes on costs are ignored beside a cost column, whose costs may all be 1" with scenarios {
  stream = """
    reach,flows_into,gauge,cost notes,Cost
    weir,,existing,,
    alder,weir,possible,in thousands,1
    """
  land = """
    patch,reach,area,treatment
    hill,alder,10,burn
    valley,weir,12,
    """
  with_tool(() => {
    ended = run_on(stream, land, budget: 3)
    expect ended.stdout.contains("Budget: 1 of 3 spent.")
    expect ended == whole_report("cost_notes")
  })
}

test "a no-break space after the heading doesn't hide the costs" with scenarios {
  with_tool(() => {
    write_file("r.csv", "reach,flows_into,gauge,cost\u{a0}\nwest,,possible,500\n")
    write_file("p.csv", "patch,reach,area,treatment\nslope,west,12,burn\n")
    expect run_command("r.csv p.csv --budget 499").stdout.contains("New gauges: none\n")
  })
}

test "costs under another heading are refused" with scenarios {
  with_tool(() => {
    stream = example_reaches.replace("cost", "Cost (USD)")
    expect run_on(stream, example_patches, budget: 10000)
      == refusal(`r.csv: line 1: the column "Cost (USD)" can't be used unless you call it "cost"`)
  })
}

test "the budget has to be given, and can't be negative" with scenarios {
  with_tool(() => {
    ended = run_command(each("r.csv p.csv", "r.csv p.csv --budget=-1"))
    expect ended.exit_code == 2 and ended.stderr.contains("--budget")
  })
}

const priced_patches = "patch,reach,area,treatment\np1,alder,20,burn\np2,cedar,22,\np3,weir,100,\n"
const thousands = "has three digits after its point: write it with no mark between thousands"

// The best plan builds both alder and cedar, if it can.
fn run_with_prices(alder: Str, cedar: Str, budget: Str) -> CommandResult {
  sites = "alder,weir,possible,{alder}\ncedar,weir,possible,{cedar}\n"
  write_file("r.csv", "reach,flows_into,gauge,cost\nweir,,existing,\n{sites}")
  write_file("p.csv", priced_patches)
  run_command("r.csv p.csv --budget {budget}")
}

test "a cost with a point between its thousands is refused" with scenarios {
  with_tool(() => {
    expect run_with_prices("9.000", "4.500", budget: "10000")
      == refusal("r.csv: line 3: the cost {thousands}")
  })
}

test "a budget with a point between its thousands is refused" with scenarios {
  with_tool(() => {
    expect run_with_prices("9000", "4500", budget: "20.000")
      == refusal("--budget {thousands} (see --help)")
  })
}

// Gives the amount as alder's cost, or else as the budget. The other is as easy to meet as can be.
fn run_with_amount(written: Str, is_cost: Bool) -> CommandResult {
  if is_cost {
    return run_with_prices("\"{written}\"", "0", budget: "1000000000000")
  }

  run_with_prices("0", "0", budget: written)
}

fn is_read_as(ended: CommandResult, amount: Int) -> Bool {
  ended.exit_code == 0 and ended.stdout.lines()[1].words().has("{amount}")
}

// Each has from 1 to 9 digits.
fn random_amount(seed: Int) -> Int {
  var rng = random.new(seed)
  rng.between(1, 999) * 10.pow(rng.below(7))
}

test "however its thousands are marked, an amount is read in full or refused" (seed: Int)
    with scenarios {
  set_time_limit(120s)
  amount = random_amount(seed)
  written = amount.with_commas().replace(",", each(".", ",", "\u{2019}", "\u{202f}"))
  is_cost = each(true, false)
  with_tool(() => {
    for (sign, cents) in [("", ""), ("+", ""), ("", ".00")] {
      ended = run_with_amount("{sign}{written}{cents}", is_cost)
      expect is_read_as(ended, amount) or (amount >= 1000 and ended.exit_code == 2)
    }
  })
}

test "an amount is refused for its zeros just when there are three after its point" (seed: Int)
    with scenarios {
  set_time_limit(120s)
  amount = random_amount(seed)
  (is_cost, exponent) = (each(true, false), each("", "e0"))
  with_tool(() => {
    for zeros in 0..7 {
      ended = run_with_amount("{amount}.{"0".repeat(zeros)}{exponent}", is_cost)
      if zeros == 3 {
        expect ended.exit_code == 2 and ended.stderr.contains(thousands)
      } else {
        expect is_read_as(ended, amount)
      }
    }
  })
}

test "a possible site with a blank cost is refused" with scenarios {
  stream = """
    reach,flows_into,gauge,cost
    weir,,existing,
    alder,weir,possible,
    """
  land = """
    patch,reach,area,treatment
    p1,weir,20,
    p2,alder,20,burn
    """
  with_tool(() => {
    expect run_on(stream, land, budget: 5000) == refusal(
      "r.csv: line 3: a possible site needs a cost of 0 or more, with at most 2 decimal places"
    )
  })
}

// These tests run the real main on a simulated machine.
import clock { FakeClock }
import random
import server/scenarios { CommandResult, run_command, start_command }
import ./files {
  case_json, coast_json, donated_coast, gull_island_json, harbor_json, harbor_with_water_at,
  saved_report, stocked_harbor,
}
import ./model
import ./printed { carry_out, has_line, numbers_in_row, stock_shown }
import ./samples

fn with_tool(scene: fn()) {
  scenarios.run(main, autostart: false, files: [("harbor.json", harbor_json)], scene)
}

// Each look at the clock takes this long. There's one before each round, so round n would start
// after n of them.
fn with_slow_clock(look: Duration, scene: fn()) {
  files: List<(Str, [u8])> = [("coast.json", coast_json)]
  scenarios.run(() => {
    with Clock = FakeClock { step: look.ms() } { main() }
  }, autostart: false, files: files, scene)
}

fn expect_orders(input: Str, page: Str, options: Str = "") {
  with_tool(() => {
    expect run_command("- --orders --tolerance 0 {options}", input: input)
      == CommandResult { stdout: page }
  })
}

// The hill's 15 pallets cover the gale at 40 each, and leave the surge 3 short at 500 each.
const harbor_report = """
  Optimal plan: its cost bounds agree within the tolerance.

  Pallets per depot
  Depot       water  Total  Space
  Quay            0      0     20
  Hill           15     15     15
  All depots     15     15     35

  Pallets short, by scenario
  Scenario  Chance  water      Loss
  Gale      90.00%      0    400.00
  Surge     10.00%      3  2,100.00

  Cost
  Purchases, from a budget of 3,000.00     1,500.00
  Average loss                               570.00
  Average loss in the worst 10%            2,100.00
  Blended loss, 50% average and 50% worst  1,335.00
  Purchases and blended loss               2,835.00

  Bounds after 4 rounds
  This plan costs                 2,835.00
  No plan costs less than         2,835.00
  Another could save at most          0.00
  Gap, with a tolerance of 0.01%        0%

  """

// --- The report and its options ---

test "the problem comes from a file or from standard input" with scenarios {
  with_tool(() => {
    expect run_command("harbor.json") == CommandResult { stdout: harbor_report }
    expect run_command("-", input: harbor_json) == CommandResult { stdout: harbor_report }
  })
}

test "the options set how the worst losses count" with scenarios {
  with_tool(() => {
    expect has_line(run_command("harbor.json --caution 0").stdout, "Hill 10 10 15")

    output = run_command("harbor.json --caution 80 --worst 12.5").stdout
    expect has_line(output, "Average loss in the worst 12.5% 1,760.00")
    expect has_line(output, "Blended loss, 20% average and 80% worst 1,522.00")

    fine = run_command("harbor.json --caution 80.01 --worst 12.51").stdout
    expect has_line(fine, "Average loss in the worst 12.51% 1,758.92")
    expect has_line(fine, "Blended loss, 19.99% average and 80.01% worst 1,521.25")
  })
}

test "the worst share can end partway through a scenario" with scenarios {
  expect_orders(case_json("valley"), saved_report("cautious_valley"), "--caution 80 --worst 12.5")
}

test "the tolerance decides whether the same bounds are optimal" with scenarios {
  with_tool(() => {
    expect run_command("harbor.json --rounds 1 --tolerance 99.9999").exit_code == 1

    loose = run_command("harbor.json --rounds 1 --tolerance 100")
    expect loose.exit_code == 0 and loose.stdout.starts_with("Optimal plan")
  })
}

test "--deliveries lists what each town gets, and what it doesn't" with scenarios {
  deliveries = """

    Deliveries in Gale
    Harbor  water  10  from Hill by Hill Road

    Deliveries in Surge
    Harbor  water  15  from Hill by Hill Road
    Harbor  water   3  short

    """
  with_tool(() => {
    expect run_command("harbor.json --deliveries").stdout == harbor_report + deliveries

    calm = harbor_json.replace(`{"Harbor": {"water": 10}}`, "\{}")
    expect run_command("- --deliveries", input: calm).stdout.contains("Gale\nNothing is needed.\n")
  })
}

test "--progress shows the bounds as they meet" with scenarios {
  with_tool(() => {
    outcome = run_command("harbor.json --progress")
    expect outcome.stdout == harbor_report
    expect outcome.stderr.ends_with("round 4: 2,835.00 to 2,835.00, a gap of 0%\n")
  })
}

test "--progress ends with the bounds of the plan that's shown" with scenarios {
  with_tool(() => {
    outcome = run_command("- --rounds 4 --progress", input: harbor_with_water_at(10))
    expect outcome.stderr.ends_with("round 4: 1,419.29 to 1,427.50, a gap of 0.5752%\n")
  })
}

test "--progress leaves the page of orders alone" with scenarios {
  with_tool(() => {
    outcome =
      run_command("- --orders --tolerance 0 --caution 0 --progress", input: case_json("valley"))
    expect outcome.exit_code == 0 and outcome.stdout == saved_report("average_valley")
    expect outcome.stderr.contains("1,268.98")
  })
}

test "if nothing is ever needed, the empty plan is optimal before any round" with scenarios {
  with_tool(() => {
    expect run_command("-", input: case_json("calm_valley"))
      == CommandResult { stdout: saved_report("calm_valley") }
  })
}

test "with no money, everything is short" with scenarios {
  with_tool(() => {
    broke = run_command("-", input: harbor_json.replace("3000", "99.99"))
    expect broke.exit_code == 0 and has_line(broke.stdout, "All depots 0 0 35")
    expect has_line(broke.stdout, "Surge 10.00% 18 9,000.00")
  })
}

// --- Refusals, and output that needs care ---

test "input that can't be used exits with 2" with scenarios {
  with_tool(() => {
    expect run_command("x")
      == CommandResult { exit_code: 2, stderr: "relief: \"x\": no such file or folder\n" }
    expect run_command("-", input: harbor_json.replace("Surge", "Gale")) == CommandResult {
      exit_code: 2,
      stderr: "relief: more than one scenario is named \"Gale\"\n",
    }

    for option in ["--worst 0", "--caution 101", "--tolerance x", "--rounds 0"] {
      expect run_command("harbor.json {option}").exit_code == 2
    }
  })
}

test "a washed-out road that doesn't exist is refused by name" with scenarios {
  with_tool(() => {
    outcome =
      run_command("-", input: case_json("forked_roads").replace(`["Coast Road"]`, `["Coastway"]`))
    expect outcome.exit_code == 2 and outcome.stdout == "" and outcome.stderr.contains("Coastway")
  })
}

test "more on hand than a depot's space is refused" with scenarios {
  with_tool(() => {
    expect run_command("-", input: stocked_harbor(0, 16, none)) == CommandResult {
      exit_code: 2,
      stderr: "relief: depot \"Hill\": it has more pallets on hand than it has space for\n",
    }
  })
}

test "a bad cost for a flight is refused" with scenarios {
  with_tool(() => {
    outcome = run_command("-", input: gull_island_json.replace("200", "-1"))
    expect outcome.exit_code == 2 and outcome.stdout == ""
    expect outcome.stderr.contains("airlift_cost")
  })
}

test "--orders can't be given with --deliveries" with scenarios {
  with_tool(() => {
    outcome = run_command("- --orders --deliveries", input: each(harbor_json, case_json("valley")))
    expect outcome.exit_code == 2 and outcome.stdout == ""
    expect outcome.stderr.contains("--orders can't be given with --deliveries")
  })
}

test "a name can't send control characters to the terminal" with scenarios {
  with_tool(() => {
    name = each("Gale", "Hill", "Harbor", "water")
    outcome = run_command("- --deliveries", input: harbor_json.replace(name, `\u001b[2J`))
    expect outcome.exit_code == 0 and not outcome.stdout.bytes.has(0x1b)
  })
}

test "a name in what to do can't send control characters to the terminal" with scenarios {
  with_tool(() => {
    outcome = run_command(
      "- --orders",
      input: case_json("full_swap").replace(each("North", "South", "water"), `\u001b[2J`),
    )
    expect outcome.exit_code == 0 and not outcome.stdout.bytes.has(0x1b)
  })
}

test "a reader that goes away ends the tool with 141" with scenarios {
  with_tool(() => {
    process = start_command("harbor.json")
    process.close_output()
    expect process.wait_for_exit(1m) == 141
  })
}

// --- The limits on time and rounds ---

test "a search that's stopped early isn't called optimal, and exits with 1" with scenarios {
  with_tool(() => {
    stopped = run_command("harbor.json {each("--rounds 1", "--time-limit 0s")}")
    expect stopped.exit_code == 1 and stopped.stdout.starts_with("Best plan so far")
    expect has_line(stopped.stdout, "This plan costs 7,200.00")
    expect has_line(stopped.stdout, "Another could save at most 7,200.00")
    expect has_line(stopped.stdout, "Gap, with a tolerance of 0.01% 100%")
  })
}

test "no round starts once the time is up, and none is refused before then" with scenarios {
  with_slow_clock(1s, () => {
    (time_limit, rounds) = each((1001ms, 1), (5s, 4), (5001ms, 5), (12s, 11), (13s, 12))
    timed = run_command("coast.json --time-limit {time_limit}")
    expect timed.stdout.contains("Bounds after {rounds} round")
    expect timed == run_command("coast.json --rounds {rounds}")

    // The bounds meet in round 12.
    expect timed.exit_code == if rounds == 12 { 0 } else { 1 }
  })
}

test "the time limit is a minute unless another is given" with scenarios {
  (look, rounds) = each((15s, 3), (14_999ms, 4))
  with_slow_clock(look, () => {
    expect run_command("coast.json").stdout.contains("Bounds after {rounds} rounds")
  })
}

test "a search that finds nothing reports the stock on hand, less its idle pallets" with scenarios {
  with_tool(() => {
    expect run_command("- --time-limit 0s", input: stocked_harbor(14, 6))
      == CommandResult { exit_code: 1, stdout: saved_report("stopped_stocked_harbor") }
  })
}

test "with no time at all, the orders still release what's idle" with scenarios {
  with_tool(() => {
    expect run_command("- --orders --time-limit 0s", input: case_json("stocked_mill"))
      == CommandResult { exit_code: 1, stdout: saved_report("stopped_stocked_mill") }
  })
}

// The surge's route has to go round the lost quay, and the tsunami's chance shows as 0.00%.
test "with no time at all, the stock on hand is still delivered by its best routes" with scenarios {
  with_tool(() => {
    expect run_command("- --deliveries --time-limit 0s", input: case_json("forked_roads"))
      == CommandResult { exit_code: 1, stdout: saved_report("stopped_forked_roads") }
  })
}

// --- Idle pallets ---

test "donated water isn't stored beyond what a scenario can use" with scenarios {
  with_tool(() => {
    expect run_command("- --tolerance 0", input: donated_coast())
      == CommandResult { stdout: saved_report("donated_coast") }
    expect run_command("-", input: harbor_with_water_at(0))
      == CommandResult { stdout: saved_report("donated_harbor") }
  })
}

// The gale could serve the ford from the quay, but the hill's stock gets there as cheaply.
test "a pallet that's sent is left out if another could do its job" with scenarios {
  with_tool(() => {
    expect run_command("-", input: case_json("harbor_and_ford"))
      == CommandResult { stdout: saved_report("harbor_and_ford") }
  })
}

// The worst storm loses the island's school, so its water does nothing for the cost.
test "a pallet that only helps in a mild storm is kept, whatever the caution" with scenarios {
  with_tool(() => {
    expect run_command("- --tolerance 0 --caution 100 --worst 2", input: donated_coast())
      == CommandResult { stdout: saved_report("cautious_donated_coast") }
  })
}

test "a search that's stopped doesn't pay for an idle pallet" with scenarios {
  with_tool(() => {
    expect run_command("- --rounds 4", input: harbor_with_water_at(10))
      == CommandResult { exit_code: 1, stdout: saved_report("cheap_harbor") }
  })
}

// With the eleventh pallet at the quay, the gap would be 1.27%.
test "leaving out a bought pallet can make the plan optimal" with scenarios {
  with_tool(() => {
    expect run_command("- --rounds 4 --tolerance 1", input: harbor_with_water_at(10))
      == CommandResult { stdout: saved_report("tolerant_cheap_harbor") }
  })
}

test "the report is of the search's plan, less its idle pallets" (seed: Int) with scenarios {
  var rng = random.stream(seed, 1)
  problem = each(samples.roomy(seed), samples.airlifted(samples.roomy(seed), seed))
  risk = Risk { caution: [0, 5000, 10_000][rng.below(3)], worst: 100 * rng.between(1, 100) }
  rounds = [rng.between(1, 6), 10_000][rng.below(2)]
  tolerance = [0, rng.below(30)][rng.below(2)]
  options = "--caution {risk.caution / 100} --worst {risk.worst / 100} --tolerance {tolerance}"

  var search = Search(problem, risk)
  while search.rounds < rounds and not search.bounds().agree_within(tolerance * 10_000) {
    search.run_round()
  }

  with_tool(() => {
    outcome =
      run_command("- {options} --rounds {rounds} --progress", input: samples.file_of(problem))
    stock = stock_shown(outcome.stdout, problem)
    expect not model.has_idle_pallet(problem, stock)
    for supply, found in search.best.stock.by_supply() {
      for depot, count in found { expect stock[supply][depot] <= count }
    }

    for i, scenario in problem.scenarios {
      expect model.loss(problem, scenario, stock) == search.best.losses[i]
      expect numbers_in_row(outcome.stdout, scenario.name).last() == search.best.losses[i]
    }

    lower = numbers_in_row(outcome.stdout, "No plan costs less than")[0]
    upper = numbers_in_row(outcome.stdout, "This plan costs")[0]
    expect lower == search.bounds().lower
    expect model.cost(problem, stock, risk.caution, risk.worst) == upper

    is_optimal = (upper - lower) * 100 <= tolerance * upper
    expect outcome.stdout.starts_with("Optimal") == is_optimal
    expect outcome.exit_code == if is_optimal { 0 } else { 1 }
    if outcome.stderr.lines().last() is some(line) {
      expect line.cut(':').1 == report.progress_line(0, Bounds { lower, upper }).cut(':').1
    }
  })
}

// --- Stock on hand, and what to do ---

test "stock on hand is moved rather than bought again" with scenarios {
  expect_orders(stocked_harbor(18, 0), saved_report("move_to_hill"))
}

test "moves and purchases share the budget" with scenarios {
  expect_orders(stocked_harbor(12, 0).replace("3000", "559.99"), saved_report("move_and_buy"))
}

test "if the stock on hand is the best plan, there's nothing to do" with scenarios {
  expect_orders(stocked_harbor(10, 15), saved_report("nothing_to_do"))
}

test "a pallet that only helps in a mild storm isn't released, whatever the caution"
    with scenarios {
  expect_orders(
    stocked_harbor(14, 0, none),
    saved_report("cautious_stocked_harbor"),
    "--caution 100",
  )
}

// The track costs just what a pallet of water that's short does, and a cent less than one of food.
test "a pallet is released if delivering it would save nothing" with scenarios {
  expect_orders(case_json("dear_track"), saved_report("dear_track"))
}

test "releases, moves and purchases each go by supply and then by depot" with scenarios {
  expect_orders(case_json("four_depots"), saved_report("four_depots"))
}

test "two full depots can swap" with scenarios {
  expect_orders(case_json("full_swap"), saved_report("full_swap"))
}

test "with nothing on hand, only --orders says what to do" with scenarios {
  with_tool(() => {
    expect run_command("-", input: stocked_harbor(0, 0)) == CommandResult { stdout: harbor_report }

    page = run_command("harbor.json --orders").stdout
    expect page.contains("\n\nWhat to do\nBuy 15 water for Hill\n\nCost\n")
    expect has_line(page, "Moves 0.00") and has_line(page, "Changing nothing would cost 7,200.00")
  })
}

test "what to do leads to the plan that's priced, which breaks no rule" (seed: Int) with scenarios {
  var rng = random.stream(seed, 1)
  stocked = samples.stocked(samples.roomy(seed), seed)
  problem = each(stocked, samples.airlifted(stocked, seed))
  caution = [0, 50, 100][rng.below(3)]
  worst = rng.between(1, 100)
  rounds = [rng.between(1, 6), 10_000][rng.below(2)]
  options = "--caution {caution} --worst {worst} --rounds {rounds}"

  with_tool(() => {
    usual = run_command("- {options}", input: samples.file_of(problem))
    page = run_command("- {options} --orders", input: samples.file_of(problem))
    expect page.exit_code == usual.exit_code
    if problem.has_stock_on_hand() {
      expect page.stdout.split_text("\n\n").all(section => usual.stdout.contains(section))
    }

    (stock, purchases, moves) = carry_out(page.stdout, problem)
    expect stock == stock_shown(usual.stdout, problem)
    expect purchases + moves == model.spent(problem, stock)
    expect numbers_in_row(page.stdout, "Purchases") == [purchases]
    expect numbers_in_row(page.stdout, "Moves") == [moves]

    cost = numbers_in_row(page.stdout, "Purchases, moves and blended loss")[0]
    unchanged = numbers_in_row(page.stdout, "Changing nothing would cost")[0]
    on_hand = problem.supplies.map(supply => supply.on_hand.map(count => Int(count)))
    expect model.cost(problem, stock, 100 * caution, 100 * worst) == cost
    expect model.cost(problem, on_hand, 100 * caution, 100 * worst) == unchanged
    expect cost <= unchanged
    expect not model.has_idle_pallet(problem, stock)
    expect not model.releases_useful_pallet(problem, stock)
  })
}

// --- Flights ---

test "pallets are stored for a town that's cut off, but only if they can be flown" with scenarios {
  expect_orders(gull_island_json, saved_report("flights_to_island"))
  expect_orders(
    gull_island_json.replace(`"airlift_cost": 200,`, ""),
    saved_report("no_flights_to_island"),
  )
}

test "a supply isn't flown if its shortage costs less" with scenarios {
  expect_orders(case_json("gull_island_medicine"), saved_report("flights_of_medicine"))
}

test "free flights need no roads" with scenarios {
  expect_orders(case_json("no_roads"), saved_report("free_flights"))
}

test "flights count in the cost of changing nothing, and not against the budget" with scenarios {
  stocked = gull_island_json.replace(`"space": 20`, `"space": 20, "on_hand": {"water": 19}`)
  expect_orders(stocked.replace("3000", "0"), saved_report("flights_from_stock"))
}

test "pallets are moved before the season if that saves dearer flights" with scenarios {
  expect_orders(case_json("island_school"), saved_report("move_or_fly"))
}

// The ford's roads cost just what a flight does, and the peak's a cent more.
test "--deliveries lists flights among the other deliveries" with scenarios {
  with_tool(() => {
    expect run_command("- --deliveries --time-limit 0s", input: case_json("four_towns"))
      == CommandResult { exit_code: 1, stdout: saved_report("driven_and_flown") }
  })
}

test "nothing is flown from a lost depot" with scenarios {
  with_tool(() => {
    flying = stocked_harbor(18, 0, none).replace("3000", `0, "airlift_cost": 0`)
    output = run_command("- --deliveries", input: flying).stdout
    expect output.contains("Gale\nHarbor  water  10  flown from Quay\n")
    expect output.ends_with("Surge\nHarbor  water  18  short\n")
  })
}

test "pallets aren't kept for a storm that takes their depot, even with flights" with scenarios {
  expect_orders(
    stocked_harbor(18, 0, none).replace("3000", `0, "airlift_cost": 10`),
    saved_report("lost_quay"),
  )
}

// --- Problems whose plans are nearly tied ---

test "more space for donated supplies gives a better plan" with scenarios {
  expect_orders(case_json("donated_mill"), saved_report("cramped_donated_mill"))

  roomy = case_json("donated_mill")
    .replace(`"space": 2`, `"space": 9`)
    .replace(`"space": 3`, `"space": 9`)
  expect_orders(roomy, saved_report("roomy_donated_mill"))
}

test "with flights and dear shortages, just enough is bought" with scenarios {
  expect_orders(case_json("dear_mill"), saved_report("dear_mill"))
}

test "seven supplies that are nearly tied share the budget" with scenarios {
  expect_orders(case_json("seven_supplies"), saved_report("seven_supplies"))
}

// --- README.md ---

const readme: Str = embed "../README.md"
const examples = embed "../examples/"

test "each command in README.md runs, and prints what's shown below it" with scenarios {
  paths = examples.map(((name, _)) => "examples/{name}")
  files: List<(Str, [u8])> = List.filled_by(paths.size, i => (paths[i][..], examples[i].1))
  passages = readme.split_text("\n    tmp/relief ")[1..]
  expect passages.size == 4 and readme.contains(harbor_json)

  scenarios.run(main, autostart: false, files: files, () => {
    for passage in passages {
      outcome = run_command(passage.cut('\n').0)
      expect outcome.exit_code == 0

      section = passage.cut_text("\n#").0
      if section.cut_text("```\n").1 is some(shown) {
        expect outcome.stdout.ends_with(shown.cut_text("```").0)
      }
    }
  })
}

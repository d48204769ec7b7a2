// Writes the result for the planners.
import parallel
import unicode { Align }
import ./bounds { Bounds, Gap }
import ./dispatch
import ./orders { Move, Orders }
import ./problem { Problem }
import ./response { Response }
import ./risk { Risk, Weighting, whole }
import ./search { Search }
import ./season { Plan }

type Money = Decimal(2)
type Percent = Decimal(4)

fn money(cents: Int) -> Text { Money.units(cents).text().with_commas() }

fn percent(millionths: Int) -> Text {
  Percent.units(millionths).text().without_trailing_zeros() + "%"
}

// A table whose first column is names, and whose others are numbers.
fn number_table(rows: [List<Text>]) -> Text {
  unicode.format_table(rows, List.filled_by(rows[0].size, i => if i == 0 {
    Align.left
  } else {
    Align.right
  }))
}

// `orders` is a page for the warehouse.
pub type Form = usual | with_deliveries | orders

pub fn render(search: Search, tolerance: Gap, form: Form) -> Text {
  problem = search.problem
  plan = search.best

  // This audits each scenario's loss, so it's done even for a page that doesn't show them.
  responses =
    parallel.filled_by(problem.scenarios.size, index => dispatch.respond(problem, plan, index))
  has_orders = form is :orders or problem.has_stock_on_hand()
  to_do = orders.for_stock(plan.stock)
  var sections: List<Text> = [headline(search.bounds(), tolerance)]
  costs = if has_orders { cost_section_with_moves(search, to_do) } else { cost_section(search) }
  if form is :orders {
    return (sections + [orders_section(problem, to_do), costs]).join("\n")
  }

  sections.push(stock_section(problem, plan))
  if has_orders { sections.push(orders_section(problem, to_do)) }
  sections.push(shortage_section(problem, plan, responses))
  sections.push(costs)
  sections.push(bounds_section(search.bounds(), tolerance, search.rounds))

  if form is :with_deliveries {
    for index, scenario in problem.scenarios {
      sections.push(delivery_section(problem, scenario.name, responses[index]))
    }
  }

  sections.join("\n")
}

fn headline(bounds: Bounds, tolerance: Gap) -> Text {
  claim result.starts_with("Optimal")
    == ((bounds.upper - bounds.lower) * 1_000_000 <= tolerance * bounds.upper)

  if bounds.agree_within(tolerance) {
    "Optimal plan: its cost bounds agree within the tolerance.\n"
  } else {
    "Best plan so far: the search stopped before its cost bounds met.\n"
  }
}

fn stock_section(problem: Problem, plan: Plan) -> Text {
  var rows: List<List<Text>> = [count_headings(problem, ["Depot"], ["Total", "Space"])]
  for index, depot in problem.depots {
    held = plan.stock.pallets[index].map(pallets => Int(pallets))
    rows.push(count_row([depot.name], held + [held.sum(), depot.space]))
  }

  totals = plan.stock.by_supply().map(held => held.sum())
  space = problem.depots.sum(depot => Int(depot.space))
  rows.push(count_row(["All depots"], totals + [totals.sum(), space]))
  "Pallets per depot\n{number_table(rows)}"
}

fn orders_section(problem: Problem, to_do: [Orders]) -> Text {
  depots = problem.depots.map(depot => depot.name)
  var releases = List<Text>(), moves = List<Text>(), purchases = List<Text>()
  for index, supply in problem.supplies {
    for depot, count in to_do[index].released {
      if count > 0 {
        releases.push("Release {count.with_commas()} {supply.name} from {depots[depot]}")
      }
    }

    for Move { giver, receiver, pallets } in to_do[index].moves {
      route = "from {depots[giver]} to {depots[receiver]}"
      moves.push("Move {pallets.with_commas()} {supply.name} {route}")
    }

    for depot, count in to_do[index].bought {
      if count > 0 {
        purchases.push("Buy {count.with_commas()} {supply.name} for {depots[depot]}")
      }
    }
  }

  lines = releases + moves + purchases
  if lines.is_empty() { return "What to do\nNothing.\n" }

  // As cells, the lines have their control characters replaced.
  rows: List<List<Text>> = lines.map(line => [line])
  "What to do\n{unicode.format_table(rows, [])}"
}

fn shortage_section(problem: Problem, plan: Plan, responses: [Response]) -> Text {
  total_weight = problem.scenarios.sum(scenario => Int(scenario.weight))
  var rows: List<List<Text>> = [count_headings(problem, ["Scenario", "Chance"], ["Loss"])]
  for index, scenario in problem.scenarios {
    chance = (100.0 * F64(scenario.weight) / F64(total_weight)).to_fixed(2)
    short = responses[index].shortages.map(by_town => by_town.sum())
    rows.push(count_row([scenario.name, "{chance}%"], short) + [money(plan.losses[index])])
  }

  "Pallets short, by scenario\n{number_table(rows)}"
}

fn count_headings(problem: Problem, before: List<Text>, after: List<Text>) -> List<Text> {
  before + problem.supplies.map(supply => supply.name) + after
}

fn count_row(labels: List<Text>, counts: [Int]) -> List<Text> {
  labels + counts.map(count => count.with_commas())
}

fn cost_section(search: Search) -> Text {
  plan = search.best
  var rows: List<List<Text>> = [
    ["Purchases, from a budget of {money(search.problem.budget)}", money(plan.stock.spent)],
  ]
  rows.append(loss_rows(search.problem, plan, search.risk))
  rows.push(["Purchases and blended loss", money(plan.cost)])
  "Cost\n{number_table(rows)}"
}

fn cost_section_with_moves(search: Search, to_do: [Orders]) -> Text {
  problem = search.problem
  plan = search.best
  var purchases = 0, moves = 0
  for index, supply in problem.supplies {
    purchases += to_do[index].bought.sum() * supply.cost
    moves += to_do[index].moves.sum(each => each.pallets) * (problem.move_cost else 0)
  }

  var rows: List<List<Text>> = [
    ["Purchases", money(purchases)],
    ["Moves", money(moves)],
    ["Purchases and moves, from a budget of {money(problem.budget)}", money(plan.stock.spent)],
  ]

  rows.append(loss_rows(problem, plan, search.risk))
  rows.push(["Purchases, moves and blended loss", money(plan.cost)])
  rows.push(["Changing nothing would cost", money(search.unchanged.cost)])
  "Cost\n{number_table(rows)}"
}

fn loss_rows(problem: Problem, plan: Plan, risk: Risk) -> List<List<Text>> {
  average = Weighting(problem.scenarios, Risk { ..risk, caution: 0 }).blend(plan.losses)
  worst = Weighting(problem.scenarios, Risk { ..risk, caution: whole }).blend(plan.losses)
  blend = "{percent((whole - risk.caution) * 100)} average and {percent(risk.caution * 100)} worst"
  [
    ["Average loss", money(average)],
    ["Average loss in the worst {percent(risk.worst * 100)}", money(worst)],
    ["Blended loss, {blend}", money(plan.cost - plan.stock.spent)],
  ]
}

fn bounds_section(bounds: Bounds, tolerance: Gap, rounds: Int) -> Text {
  "Bounds after {rounds.with_noun("round", "rounds")}\n" + number_table([
    ["This plan costs", money(bounds.upper)],
    ["No plan costs less than", money(bounds.lower)],
    ["Another could save at most", money(bounds.upper - bounds.lower)],
    ["Gap, with a tolerance of {percent(tolerance)}", percent(bounds.gap())],
  ])
}

fn delivery_section(problem: Problem, scenario: Str, response: Response) -> Text {
  // As a cell, the name has its control characters replaced.
  title = unicode.format_table([["Deliveries in {scenario}"]], [])

  var rows = List<List<Text>>()
  for delivery in response.deliveries {
    depot = problem.depots[delivery.depot].name
    source = match delivery.route {
      :by_road(roads) => "from {depot} by {roads.map(road => problem.roads[road].name).join(", ")}"
      :by_air => "flown from {depot}"
    }

    supply = problem.supplies[delivery.supply].name
    rows.push([problem.towns[delivery.town], supply, delivery.pallets.with_commas(), source])
  }

  for supply, shortages in response.shortages {
    for town, short in shortages {
      if short == 0 { continue }
      rows.push([problem.towns[town], problem.supplies[supply].name, short.with_commas(), "short"])
    }
  }

  if rows.is_empty() { return "{title}Nothing is needed.\n" }
  rows.sort_by(row => (row[0][..], row[1][..]))
  title + unicode.format_table(rows, [:left, :left, :right])
}

pub fn progress_line(round: Int, bounds: Bounds) -> Text {
  "round {round}: {money(bounds.lower)} to {money(bounds.upper)}, a gap of {percent(bounds.gap())}"
}

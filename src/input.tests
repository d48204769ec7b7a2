const harbor: Str = embed "../examples/harbor.json"

// Returns why the example is refused once a part of it is replaced.
fn refusal(part: Str, replacement: Str) -> Text {
  _ = read_problem(harbor.replace(part, replacement)) catch e { return e.message }
  "accepted"
}

test "names become positions, and money becomes cents" {
  harbor_problem = read_problem(harbor)
  expect harbor_problem.budget == 300_000
  expect harbor_problem.supplies
    == [Supply { name: "water", cost: 10_000, shortage_cost: 50_000, on_hand: [0, 0] }]
  expect harbor_problem.roads[1] == Road { name: "Hill Road", ends: (1, 2), cost: 4000 }

  surge = harbor_problem.scenarios[1]
  expect surge.weight == 100_000 and surge.needs == [[18]]
  expect surge.lost_depots.keys() == [0] and surge.washed_out_roads.is_empty()
}

test "a misspelled name is refused, since it would leave a destroyed road or depot in use" {
  expect refusal(`["Quay"]`, `["Key"]`) == `scenario "Surge": no depot is named "Key"`
  expect refusal(`"lost_depots"`, `"washed_out_roads"`)
    == `scenario "Surge": no road is named "Quay"`
  expect refusal(`"lost_depots"`, `"lost_depot"`).contains("lost_depot")
  expect refusal(`{"Harbor":`, `{"Quay":`) == `scenario "Gale": no town is named "Quay"`
  expect refusal(`{"water":`, `{"ice":`) == `scenario "Gale": no supply is named "ice"`
  expect refusal(`["Hill",`, `["Dale",`) == `road "Hill Road": no depot or town is named "Dale"`
}

test "a repeated name is refused" {
  expect refusal("Surge", "Gale") == `more than one scenario is named "Gale"`
  expect refusal("Hill Road", "Dock Street") == `more than one road is named "Dock Street"`
  expect refusal("Harbor", "Hill") == `more than one depot or town is named "Hill"`
  expect refusal(`["Hill",`, `["Harbor",`) == `road "Hill Road": both ends are the same place`
  expect refusal(`{"water": 10}`, `{"water": 10, "water": 2}`) != "accepted"
}

test "a number that's out of range is refused" {
  expect refusal(`"space": 20`, `"space": -1`).contains("depots[0].space")
  expect refusal(`"space": 20`, `"space": 2.5`).contains("depots[0].space")
  expect refusal(`"cost": 100`, `"cost": 0.001`).contains("supplies[0].cost")
  expect refusal("3000", "-1").contains("budget")
  expect refusal("0.9", "0").contains("scenarios[0].weight")
  expect refusal("0.9", "1000000000") == "the scenarios' weights add up to more than 1,000,000,000"

  costly = harbor.replace("500", "10000000").replace("18", "100001")
  expect read_problem(costly) fails InvalidInput {
    message: `scenario "Surge": its shortages could cost more than 1,000,000,000,000`,
  }
}

test "the stock on hand and the cost of a move are read, and both may be left out" {
  plain = read_problem(harbor)
  expect plain.move_cost is none and not plain.has_stock_on_hand()

  stocked = read_problem(
    harbor
      .replace(
        `"supplies": [`,
        `"move_cost": 0.5, "supplies": [{"name": "ice", "cost": 1, "shortage_cost": 2}, `,
      )
      .replace(`"space": 20`, `"space": 20, "on_hand": {"water": 12, "ice": 8}`)
      .replace(`"space": 15`, `"space": 15, "on_hand": {"water": 3}`)
  )
  expect stocked.move_cost == 50 and stocked.has_stock_on_hand()
  expect stocked.supplies.map(supply => supply.on_hand) == [[8, 0], [12, 3]]

  zeros = harbor.replace(`"space": 15`, `"space": 15, "on_hand": {"water": 0}`)
  expect not read_problem(zeros).has_stock_on_hand()
}

fn refusal_with_hill_holding(on_hand: Str) -> Text {
  refusal(`"space": 15`, `"space": 15, "on_hand": ` + on_hand)
}

test "stock on hand that's unknown or doesn't fit is refused, with the depot's name" {
  too_many = `depot "Hill": it has more pallets on hand than it has space for`
  expect refusal_with_hill_holding(`{"water": 15}`) == "accepted"
  expect refusal_with_hill_holding(`{"water": 16}`) == too_many
  expect refusal_with_hill_holding(`{"water": 9223372036854775807, "ice": 1}`) == too_many
  expect refusal_with_hill_holding(`{"ice": 0}`) == `depot "Hill": no supply is named "ice"`
  expect refusal_with_hill_holding(`{"water": -1}`).contains("depots[1].on_hand")
  expect refusal_with_hill_holding(`{"water": 1.5}`).contains("depots[1].on_hand")
}

test "a move's cost has the limits of other pallet costs" {
  expect refusal("3000", `3000, "move_cost": ` + each("0", "10000000")) == "accepted"
  expect refusal("3000", `3000, "move_cost": ` + each("-1", "0.001", "10000000.01"))
    .contains("move_cost")
}

test "a flight's cost is read, and may be left out" {
  expect read_problem(harbor).airlift_cost is none

  (written, cents) = each(("0", 0), ("650.25", 65_025), ("10000000", 1_000_000_000))
  expect read_problem(harbor.replace("3000", `3000, "airlift_cost": ` + written)).airlift_cost
    == cents
}

test "a flight's cost has the limits of other pallet costs" {
  expect refusal("3000", `3000, "airlift_cost": ` + each("-1", "0.001", "10000000.01", "true"))
    .contains("airlift_cost")
}

test "there has to be something to plan" {
  expect refusal(`{"name": "water", "cost": 100, "shortage_cost": 500}`, "")
    == "there has to be at least one supply"
  expect refusal(`{"name": "Quay", "space": 20}, {"name": "Hill", "space": 15}`, "")
    == "there has to be at least one depot"
  expect read_problem(harbor.cut_text(`"scenarios"`).0 + `"scenarios": []}`) fails InvalidInput {
    message: "there has to be at least one scenario",
  }
}

test "damaged input is read or refused, without a panic" (position: u16, new_byte: u8?) {
  var source = copy harbor.bytes
  index = Int(position) % source.size
  if new_byte is some(byte) { source[index] = byte } else { source.truncate(index) }
  _ = read_problem(source) catch e { expect not e.message.is_empty() }
}

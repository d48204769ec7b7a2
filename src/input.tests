const harbor: Str = embed "../examples/harbor.json"

// Returns why the example is refused once a part of it is replaced.
fn refusal(part: Str, replacement: Str) -> Text {
  _ = read_problem(harbor.replace(part, replacement)) catch e { return e.message }
  "accepted"
}

test "names become positions, and money becomes cents" {
  harbor_problem = read_problem(harbor)
  expect harbor_problem.budget == 300_000
  expect harbor_problem.supplies == [Supply { name: "water", cost: 10_000, shortage_cost: 50_000 }]
  expect harbor_problem.roads[1] == Road { name: "Hill Road", ends: (1, 2), cost: 4000 }

  surge = harbor_problem.scenarios[1]
  expect surge.weight == 100_000 and surge.needs == [[18]]
  expect surge.lost_depots.keys() == [0] and surge.washed_out_roads.is_empty()
}

test "a misspelled name is refused, since it would leave a destroyed road or depot in use" {
  expect refusal(`["Quay"]`, `["Key"]`) == `scenario "Surge": no depot is named "Key"`
  expect refusal(`"lost_depots"`, `"washed_out_roads"`)
    == `scenario "Surge": no road is named "Quay"`
  expect refusal(`"lost_depots"`, `"lost_depot"`).contains("lost_depot")
  expect refusal(`{"Harbor":`, `{"Quay":`) == `scenario "Gale": no town is named "Quay"`
  expect refusal(`{"water":`, `{"ice":`) == `scenario "Gale": no supply is named "ice"`
  expect refusal(`["Hill",`, `["Dale",`) == `road "Hill Road": no depot or town is named "Dale"`
}

test "a repeated name is refused" {
  expect refusal("Surge", "Gale") == `more than one scenario is named "Gale"`
  expect refusal("Hill Road", "Dock Street") == `more than one road is named "Dock Street"`
  expect refusal("Harbor", "Hill") == `more than one depot or town is named "Hill"`
  expect refusal(`["Hill",`, `["Harbor",`) == `road "Hill Road": both ends are the same place`
  expect refusal(`{"water": 10}`, `{"water": 10, "water": 2}`) != "accepted"
}

test "a number that's out of range is refused" {
  expect refusal(`"space": 20`, `"space": -1`).contains("depots[0].space")
  expect refusal(`"space": 20`, `"space": 2.5`).contains("depots[0].space")
  expect refusal(`"cost": 100`, `"cost": 0.001`).contains("supplies[0].cost")
  expect refusal("3000", "-1").contains("budget")
  expect refusal("0.9", "0").contains("scenarios[0].weight")
  expect refusal("0.9", "1000000000") == "the scenarios' weights add up to more than 1,000,000,000"

  costly = harbor.replace("500", "10000000").replace("18", "100001")
  expect read_problem(costly) fails InvalidInput {
    message: `scenario "Surge": its shortages could cost more than 1,000,000,000,000`,
  }
}

test "there has to be something to plan" {
  expect refusal(`{"name": "water", "cost": 100, "shortage_cost": 500}`, "")
    == "there has to be at least one supply"
  expect refusal(`{"name": "Quay", "space": 20}, {"name": "Hill", "space": 15}`, "")
    == "there has to be at least one depot"
  expect read_problem(harbor.cut_text(`"scenarios"`).0 + `"scenarios": []}`) fails InvalidInput {
    message: "there has to be at least one scenario",
  }
}

test "damaged input is read or refused, without a panic" (position: u16, new_byte: u8?) {
  var source = copy harbor.bytes
  index = Int(position) % source.size
  if new_byte is some(byte) { source[index] = byte } else { source.truncate(index) }
  _ = read_problem(source) catch e { expect not e.message.is_empty() }
}

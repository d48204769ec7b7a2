// The files that tests give to the command, and the reports that they expect.

pub const harbor_json: Str = embed "../examples/harbor.json"
pub const coast_json: Str = embed "../examples/coast.json"
pub const gull_island_json: Str = embed "../examples/gull_island.json"
const cases = embed "../test/cases/"
const reports = embed "../test/reports/"

pub fn case_json(name: Str) -> Text { text_of("{name}.json", cases) }

pub fn saved_report(name: Str) -> Text { text_of("{name}.txt", reports) }

fn text_of(name: Str, folder: [(Str, [u8])]) -> Text {
  (_, contents) = folder.first_where(((each, _)) => each == name) else panic("no file {name}")
  contents.utf8() else panic("{name} isn't text")
}

pub fn harbor_with_water_at(cost: Int) -> Text {
  harbor_json.replace(`"cost": 100`, "\"cost\": {cost}")
}

// The harbor with water on hand.
pub fn stocked_harbor(quay: Int, hill: Int, move_cost: Int? = 30) -> Text {
  json = harbor_json
    .replace(`"space": 20`, "\"space\": 20, \"on_hand\": \{\"water\": {quay}}")
    .replace(`"space": 15`, "\"space\": 15, \"on_hand\": \{\"water\": {hill}}")
  cost = move_cost else return json
  json.replace(`"budget"`, "\"move_cost\": {cost}, \"budget\"")
}

// The coast with free water, and four times the space in each depot.
pub fn donated_coast() -> Text {
  var json = coast_json.replace(`"cost": 350`, `"cost": 0`)
  for space in [120, 70, 110, 25] {
    json = json.replace("\"space\": {space}}", "\"space\": {4 * space}}")
  }

  json
}

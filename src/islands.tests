import ./problem { Problem }
import ./samples

fn islands_in_gale(airlift_cost: Price?) -> List<Island> {
  harbor = Problem { ..samples.harbor(), airlift_cost }
  find_islands([Disaster(harbor, harbor.scenarios[0])], airlift_cost)
}

test "with flights, the depots that cost less by road are an island too" {
  expect islands_in_gale(none) == [[0, 1]]
  expect islands_in_gale(4000) == [[0, 1], [0]]
  expect islands_in_gale(0) == [[0, 1]]
}

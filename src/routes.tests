import ./model
import ./problem { Road }
import ./samples

test "a route goes around a washed-out road, but not through a lost depot" {
  var harbor = samples.harbor()
  harbor.roads.push(Road { name: "Steps", ends: (0, 1), cost: 100 })
  var scenario = copy harbor.scenarios[0]
  expect RoadMap(harbor, scenario).routes(1, [2])[0] == :by_road([2, 0])

  scenario.lost_depots.add(0)
  expect RoadMap(harbor, scenario).routes(1, [2])[0] == :by_road([1])
  expect RoadMap(harbor, scenario).links(harbor) == [[Link { depot: 1, cost: 4000 }]]

  scenario.washed_out_roads.add(1)
  expect RoadMap(harbor, scenario).routes(1, [2])[0] is none

  scenario.lost_depots.clear()
  expect RoadMap(harbor, scenario).routes(1, [2])[0] == :by_road([2, 0])
}

test "a route is kept while some shortage could cost as much" {
  var harbor = samples.harbor()
  harbor.roads[0].cost = max_price
  harbor.roads[1] = Road { name: "Steps", ends: (1, 0), cost: 1 }
  expect RoadMap(harbor, harbor.scenarios[0]).links(harbor)
    == [[Link { depot: 0, cost: max_price }]]
}

test "a pallet is flown if every open route costs more, but never from a lost depot" {
  harbor = Problem { ..samples.harbor(), airlift_cost: 4000 }
  var surge = copy harbor.scenarios[1]
  expect RoadMap(harbor, surge).routes(1, [2])[0] == :by_road([1])

  cheaper = Problem { ..harbor, airlift_cost: 3999 }
  expect RoadMap(cheaper, surge).routes(1, [2])[0] == :by_air

  surge.washed_out_roads.add(1)
  expect RoadMap(harbor, surge).routes(1, [2])[0] == :by_air
  expect RoadMap(harbor, surge).routes(0, [2])[0] is none
  expect RoadMap(harbor, surge).links(harbor) == [[Link { depot: 1, cost: 4000 }]]
}

test "a flight is kept when the only route costs more than any shortage" {
  var harbor = Problem { ..samples.harbor(), airlift_cost: max_price }
  harbor.roads[0].cost = max_price
  harbor.roads[1] = Road { name: "Steps", ends: (1, 0), cost: 1 }
  expect RoadMap(harbor, harbor.scenarios[0]).links(harbor)
    == [[Link { depot: 0, cost: max_price }, Link { depot: 1, cost: max_price }]]
}

test "links match the model" (seed: Int) {
  tiny = each(samples.tiny(seed), samples.airlifted(samples.tiny(seed), seed))
  for scenario in tiny.scenarios {
    for town, links in RoadMap(tiny, scenario).links(tiny) {
      expect links.map(link => link.cost).is_sorted()
      for depot in 0..tiny.depots.size {
        cost: Int? = links.first_where(link => link.depot == depot).map(link => Int(link.cost))
        is_in_need = scenario.needs.sum(needs => Int(needs[town])) > 0
        expect cost
          == if is_in_need { model.delivery_cost(tiny, scenario, depot, town) } else { none }
      }
    }
  }
}

test "a junction has no links, since nothing is sent there" {
  var harbor = samples.harbor()
  harbor.roads[1].ends = (1, 3)
  harbor.roads.push(Road { name: "Lane", ends: (3, 2), cost: 1 })
  var gale = copy harbor.scenarios[0]
  gale.needs = [[10, 0]]
  forked = Problem { ..harbor, towns: ["Harbor", "Fork"], scenarios: [gale] }
  expect RoadMap(forked, gale).links(forked)
    == [[Link { depot: 0, cost: 500 }, Link { depot: 1, cost: 4001 }], []]
}

// Why the links miss no route. The graph library proves that no edge shortens one of its paths.
part of routes

spec fn is_open(scenario: Scenario, index: Int, road: Road) -> Bool {
  not scenario.washed_out_roads.has(index)
    and not scenario.lost_depots.has(road.ends.0)
    and not scenario.lost_depots.has(road.ends.1)
}

spec fn has_edge(network: graph.Network, costs: [u32], from: Size, to: Size, cost: Int) -> Bool {
  from < network.graph.node_count and any k in 0..network.successors(from).size {
    network.successors(from)[k] == to
      and costs.get(Int(network.out_edges(from)[k])) is some(each)
      and each == cost
  }
}

// A path to the place costs no more than this, unless no shortage costs as much.
spec fn is_reached(paths: graph.ShortestPaths, place: Int, cost: Int) -> Bool {
  cost > max_price
    or (Size.of(place) is some(node) and paths.cost(node) is some(least) and least <= cost)
}

spec fn leaves_no_shortcut(
  paths: graph.ShortestPaths,
  problem: Problem,
  scenario: Scenario,
) -> Bool {
  every index, road in problem.roads {
    if is_open(scenario, index, road) {
      (if paths.cost(road.ends.0) is some(cost) {
        is_reached(paths, road.ends.1, cost + road.cost)
      })
        and if paths.cost(road.ends.1) is some(cost) {
          is_reached(paths, road.ends.0, cost + road.cost)
        }
    }
  }
}

spec fn is_linked(
  links: [Link],
  problem: Problem,
  scenario: Scenario,
  depot: Int,
  town: Int,
) -> Bool {
  every delivery: Delivery {
    if delivery.depot == depot
        and delivery.town == town
        and scenario.has_need_in(town)
        and delivery.arrives(problem, scenario) {
      has_link(links, depot, delivery.route_cost(problem))
    }
  }
}

proof fn follow_route(
  paths: graph.ShortestPaths,
  problem: Problem,
  scenario: Scenario,
  delivery: Delivery,
  count: Int,
) {
  require paths.cost(delivery.depot) == 0, leaves_no_shortcut(paths, problem, scenario)
  require delivery.arrives_by_road(problem, scenario), 0 <= count <= delivery.roads().size
  claim delivery.stop(problem, count) is some(place)
    and is_reached(
      paths,
      place,
      delivery.roads()[..count].sum(road => problem.roads.get(road)?.cost else 0),
    )

  if count > 0 { follow_route(paths, problem, scenario, delivery, count - 1) }
}

// Finds the cheapest ways from depots to towns over the roads that a scenario leaves, or by air.
part route_proof

import graph
import ./problem { Price, Problem, Road, Scenario, max_price }
import ./response { Delivery, Route }

// A depot that can reach some town, and the cost of sending a pallet there.
pub data Link { depot: Size, cost: Price }

// One of a town's links is from this depot and costs no more, unless no shortage costs as much.
pub spec fn has_link(links: [Link], depot: Int, cost: Int) -> Bool {
  cost > max_price or any link in links { link.depot == depot and link.cost <= cost }
}

// No truck or flight has a cheaper way to a town in need than the links know of.
pub spec fn miss_no_route(links: [List<Link>], problem: Problem, scenario: Scenario) -> Bool {
  links.size == problem.towns.size and every delivery: Delivery {
    if delivery.is_of(problem)
        and scenario.has_need_in(delivery.town)
        and delivery.arrives(problem, scenario) {
      has_link(links[delivery.town], delivery.depot, delivery.route_cost(problem))
    }
  }
}

pub type RoadMap {
  pub readonly problem: ProofOnly<Problem>,
  pub readonly scenario: ProofOnly<Scenario>,
  network: graph.Network,
  roads: List<Size>,  // which of the problem's roads each edge of the network is
  costs: List<u32>,
  is_in_need: List<Bool>,      // by town
  flight_costs: List<Price?>,  // by depot
}
  claim @flight_costs.size == @problem.depots.size and every depot, cost in @flight_costs {
    cost == if @scenario.lost_depots.has(depot) { none } else { @problem.airlift_cost }
  }
  claim @is_in_need.size == @problem.towns.size
    and every town, is_in_need in @is_in_need { is_in_need == @scenario.has_need_in(town) }
  claim every index, road in @problem.roads {
    if is_open(@scenario, index, road) {
      has_edge(@network, @costs, road.ends.0, road.ends.1, road.cost)
        and has_edge(@network, @costs, road.ends.1, road.ends.0, road.cost)
    }
  }

// The roads into a lost depot are left out too, so that no route starts there or passes through.
// Nor does anything fly from it.
pub fn RoadMap.new(problem: Problem, scenario: Scenario) -> RoadMap {
  claim identical(result.problem, problem) and identical(result.scenario, scenario)

  var roads = List<Size>(), edges = List<(Int, Int)>(), costs = List<u32>()
  for index, road in problem.roads {
    invariant edges.size == costs.size
    invariant every i in 0..index {
      if is_open(scenario, i, problem.roads[i]) {
        any e in 0..edges.size {
          edges[e].0 == problem.roads[i].ends.0
            and edges[e].1 == problem.roads[i].ends.1
            and costs[e] == problem.roads[i].cost
        }
      }
    }

    (start, end) = road.ends
    if scenario.washed_out_roads.has(index) { continue }
    if scenario.lost_depots.has(start) or scenario.lost_depots.has(end) { continue }
    roads.push(index)
    edges.push((start, end))
    costs.push(u32(road.cost))
  }

  network = graph.Network.undirected(problem.depots.size + problem.towns.size, edges)
    else panic("every road joins two places")
  is_in_need = List.filled_by(problem.towns.size, town => scenario.has_need_in(town))
  flight_costs = List.filled_by(problem.depots.size, depot => {
    if scenario.lost_depots.has(depot) { none } else { problem.airlift_cost }
  })

  RoadMap {
    problem: proof_only(problem),
    scenario: proof_only(scenario),
    network,
    roads,
    costs,
    is_in_need,
    flight_costs,
  }
}

// For each town in need, the depots that can reach it, cheapest first. A route that costs more than
// any shortage can is left out, since it would never be driven.
pub fn RoadMap.links(self, problem: Problem) -> List<List<Link>> {
  proved require identical(problem, @problem)
  claim miss_no_route(result, problem, @scenario)

  // The links are kept for the whole search, so they mustn't grow with the size of the road map.
  claim every town, links in result { links.is_empty() or @scenario.has_need_in(town) }

  var links = List.filled(problem.towns.size, List<Link>())
  for depot in 0..problem.depots.size {
    paths = @paths_from(depot)
    for town in 0..problem.towns.size {
      invariant every d in 0..depot, t in 0..links.size {
        is_linked(links[t], problem, @scenario, d, t)
      }

      invariant every t in 0..town { is_linked(links[t], problem, @scenario, depot, t) }

      if not @is_in_need[town] { continue }
      prove every delivery: Delivery {
        if delivery.depot == depot
            and delivery.town == town
            and delivery.route is :by_road(_)
            and delivery.arrives(problem, @scenario) {
          is_reached(paths, problem.depots.size + town, delivery.route_cost(problem))
        }
      } by {
        follow_route(paths, problem, @scenario, delivery, delivery.roads().size)
      }

      by_road = paths.cost(problem.place_of_town(town))
      flight = @flight_costs[depot]
      cost = (if is_flown(by_road, flight) { flight } else { by_road }) else continue
      if cost <= max_price { links[town].push(Link { depot, cost }) }
    }
  }

  for edit town_links in links { town_links.sort_by(link => link.cost) }
  links
}

// The cheapest route from a depot to the places of some towns.
pub fn RoadMap.routes(self, depot: Size, ends: [Int]) -> List<Route?> {
  paths = @paths_from(depot)
  ends.map(end => {
    if is_flown(paths.cost(end), @flight_costs[depot]) { return Route.by_air }
    Route.by_road((try paths.path(end)).edges.map(edge => @roads[edge]))
  })
}

// A pallet goes by road if that costs no more than the flight. A cost is none if there's no such
// way.
fn is_flown(by_road: Int?, by_air: Price?) -> Bool {
  flight = by_air else return false
  not (by_road is some(cost) and cost <= flight)
}

fn RoadMap.paths_from(self, start: Size) -> graph.ShortestPaths {
  claim result.cost(start) == 0
  claim leaves_no_shortcut(result, @problem, @scenario)

  // allow(slow-guard): the list that it checks has one item.
  @network.shortest_paths([start], @costs)
}

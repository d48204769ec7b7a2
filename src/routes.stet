// Finds the cheapest ways from depots to towns over the roads that a scenario leaves.
import graph
import ./problem { Price, Problem, Scenario }

// A depot that can reach some town, and the cost of sending a pallet there.
pub data Link { depot: Size, cost: Price }

pub type RoadMap {
  network: graph.Network,
  roads: List<Size>,  // which of the problem's roads each edge of the network is
  costs: List<u32>,
}

// The roads into a lost depot are left out too, so that no route starts there or passes through.
pub fn RoadMap.new(problem: Problem, scenario: Scenario) -> RoadMap {
  var roads = List<Size>(), edges = List<(Int, Int)>(), costs = List<u32>()
  for index, road in problem.roads {
    (start, end) = road.ends
    if scenario.washed_out_roads.has(index) { continue }
    if scenario.lost_depots.has(start) or scenario.lost_depots.has(end) { continue }
    roads.push(index)
    edges.push((start, end))
    costs.push(u32(road.cost))
  }

  network = graph.Network.undirected(problem.depots.size + problem.towns.size, edges)
    else panic("every road joins two places")
  RoadMap { network, roads, costs }
}

// For each town, the depots that can reach it, cheapest first. A route that costs more than any
// shortage can is left out, since it would never be driven.
pub fn RoadMap.links(self, problem: Problem) -> List<List<Link>> {
  var links = List.filled(problem.towns.size, List<Link>())
  for depot in 0..problem.depots.size {
    paths = @paths_from(depot)
    for town in 0..problem.towns.size {
      cost = paths.cost(problem.place_of_town(town)) else continue
      links[town].push(Link { depot, cost: Price.of(cost) else continue })
    }
  }

  for edit town_links in links { town_links.sort_by(link => link.cost) }
  links
}

// The cheapest route from one place to each of some others, as roads in the order they're driven.
pub fn RoadMap.routes(self, start: Size, ends: [Int]) -> List<List<Size>?> {
  paths = @paths_from(start)
  ends.map(end => paths.path(end).map(path => path.edges.map(edge => @roads[edge])))
}

fn RoadMap.paths_from(self, start: Size) -> graph.ShortestPaths {
  // allow(slow-guard): the list that it checks has one item.
  @network.shortest_paths([start], @costs)
}

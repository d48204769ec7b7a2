// Finds the sets of depots whose stock is worth splitting on as one sum (see branching.stet).
import ./disaster { Disaster }
import ./problem { Price }
import ./routes { Link }

// The depots that some scenario leaves as a town's only sources, or as its only ones that cost less
// than a flight.
pub type Island = List<Size>

// Each island is listed once.
pub fn find_islands(disasters: [Disaster], airlift_cost: Price?) -> List<Island> {
  var islands = Set<Island>()
  for disaster in disasters {
    for links in disaster.links {
      islands.add(depots_of(links))
      if airlift_cost is some(flight) {
        islands.add(depots_of(links.filter(link => link.cost < flight)))
      }
    }
  }

  islands.keys().filter(depots => not depots.is_empty())
}

fn depots_of(links: [Link]) -> Island { links.map(link => link.depot).sorted() }

// Spells out a plan's deliveries, road by road.
import ./audit
import ./disaster { Disaster }
import ./problem { Problem }
import ./response { Delivery, Response, avoids_damage }
import ./routes { RoadMap }
import ./season { Plan }

// The deliveries and shortages in one scenario. They're audited on every call.
pub fn respond(problem: Problem, plan: Plan, index: Size) -> Response {
  proved require plan.stock.has_limits_of(problem)
  claim result.is_possible(problem, problem.scenarios[index], plan.stock)
  claim avoids_damage(problem.scenarios[index], result)
  claim result.exact_loss(problem) == plan.losses[index]

  response = propose(problem, plan, index)
  if not audit.is_valid(problem, problem.scenarios[index], plan.stock, response) {
    panic("the deliveries failed their audit")
  }

  if response.loss(problem) != plan.losses[index] {
    panic("the deliveries don't match the plan's cost")
  }

  response
}

fn propose(problem: Problem, plan: Plan, index: Size) -> Response {
  proved require plan.stock.has_limits_of(problem)

  scenario = problem.scenarios[index]
  road_map = RoadMap(problem, scenario)
  transports = Disaster(problem, scenario).respond(plan.stock.by_supply()).transports

  var deliveries = List<Delivery>()
  for supply, transport in transports {
    for depot, shipments in transport.shipments {
      if shipments.is_empty() { continue }
      routes =
        road_map.routes(depot, shipments.map(shipment => problem.place_of_town(shipment.town)))
      for i, shipment in shipments {
        roads = routes[i] else panic("a shipment follows a link")
        deliveries.push(Delivery {
          supply,
          depot,
          town: shipment.town,
          pallets: shipment.amount,
          roads,
        })
      }
    }
  }

  Response { deliveries, shortages: transports.map(transport => transport.shortages) }
}

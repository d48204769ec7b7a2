// Spells out a plan's deliveries, road by road or by air.
import ./audit
import ./disaster { Disaster }
import ./problem { Problem }
import ./response { Delivery, Response, avoids_damage, flown }
import ./routes { RoadMap }
import ./season { Plan }
import ./transport { Shipment }

// The deliveries and shortages in one scenario. They're audited on every call.
pub fn respond(problem: Problem, plan: Plan, index: Size) -> Response {
  proved require plan.stock.has_limits_of(problem)
  claim result.is_possible(problem, problem.scenarios[index], plan.stock)
  claim avoids_damage(problem.scenarios[index], result)
  claim result.exact_loss(problem) == plan.losses[index]

  // No flight goes unpaid, and without a price there are none.
  claim match problem.airlift_cost {
    some(cost) => flown(result.deliveries) * cost <= plan.losses[index]
    none => flown(result.deliveries) == 0
  }

  response = propose(problem, plan, index)
  if not audit.is_valid(problem, problem.scenarios[index], plan.stock, response) {
    panic("the deliveries failed their audit")
  }

  if response.loss(problem) != plan.losses[index] {
    panic("the deliveries don't match the plan's cost")
  }

  proof response.pays_for_flights(problem, problem.scenarios[index])
  response
}

fn propose(problem: Problem, plan: Plan, index: Size) -> Response {
  proved require plan.stock.has_limits_of(problem)

  scenario = problem.scenarios[index]
  road_map = RoadMap(problem, scenario)
  transports = Disaster(problem, scenario).respond(plan.stock.by_supply()).transports

  var deliveries = List<Delivery>()
  for depot in 0..problem.depots.size {
    var loads = List<(Size, Shipment)>()
    for supply, transport in transports {
      for shipment in transport.shipments[depot] { loads.push((supply, shipment)) }
    }

    if loads.is_empty() { continue }
    places = loads.map(((_, shipment)) => problem.place_of_town(shipment.town))
    for i, found in road_map.routes(depot, places) {
      (supply, Shipment { town, amount, .. }) = loads[i]
      route = found else panic("a shipment follows a link")
      deliveries.push(Delivery { supply, depot, town, pallets: amount, route })
    }
  }

  Response { deliveries, shortages: transports.map(transport => transport.shortages) }
}

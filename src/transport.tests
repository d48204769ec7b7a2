import random

test "a depot is kept for the town that nothing else can reach" {
  near = Link { depot: 0, cost: 1 }
  transport = solve([[near, Link { depot: 1, cost: 7 }], [near]], [5, 4], [5, 9], 100)
  expect transport.shipments[0].map(shipment => (shipment.town, shipment.amount))
    == [(0, 1), (1, 4)]
  expect transport.shipments[1] == [Shipment { town: 0, cost: 7, amount: 4 }]
  expect transport.shortages == [0, 0] and transport.prices == [6, 0]
}

test "when there's too little, the dearest town to reach goes short" {
  transport = solve([[Link { depot: 0, cost: 9 }], [Link { depot: 0, cost: 2 }]], [3, 3], [4], 10)
  expect transport.shortages == [2, 0] and transport.prices == [1]
}

// By linear programming duality, deliveries are the cheapest possible if their cost equals the
// bound that some prices give. So this needs no second solver, and can try large cases.
test "the deliveries are possible, and their prices show that none are cheaper" (seed: Int) {
  var rng = random.new(seed)
  stock = List.filled_by(rng.between(1, 12), _ => rng.below(30))
  needs = List.filled_by(rng.below(25), _ => rng.below(15))
  shortage_cost = rng.below(60)
  links = needs.map(_ => {
    all = List.filled_by(stock.size, depot => Link { depot, cost: rng.below(30) })
    rng.sample(all, rng.between(0, all.size)).sorted_by(link => link.cost)
  })

  Transport { shipments, shortages, prices, .. } = solve(links, needs, stock, shortage_cost)
  var unmet = copy needs, cost = shortages.sum() * shortage_cost, bound = 0
  for depot, sent in shipments {
    expect sent.sum(shipment => shipment.amount) <= stock[depot] and prices[depot] >= 0
    bound -= prices[depot] * stock[depot]
    for shipment in sent {
      expect shipment.amount > 0 and links[shipment.town].has(Link { depot, cost: shipment.cost })
      unmet[shipment.town] -= shipment.amount
      cost += shipment.amount * shipment.cost
    }
  }

  for town, need in needs {
    offers = links[town].map(link => link.cost + prices[link.depot])
    bound += need * min(shortage_cost, offers.min() else shortage_cost)
  }

  expect unmet == shortages and shortages.all(short => short >= 0)
  expect cost == bound
}

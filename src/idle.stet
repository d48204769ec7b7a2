// Finds how much of one supply's stock the scenarios really need.
//
// Each depot in turn loses what's bought or moved for it, and is then given back just enough for
// every scenario to lose what it did before. After that, the same is done with each depot's own
// pallets. Once is enough, since a pallet that's missed is still missed once others are gone.
import ./disaster { Disaster }
import ./problem { Pallets }
import ./transport { Transport }

// What a depot has to keep, and a scenario that would lose more with one pallet fewer.
pub data Need { pallets: Int, missed_in: Size? }

// What one scenario's cheapest deliveries lose, and what they take from each depot.
type Usage { loss: i128, sent: List<Int> }

fn Usage.new(transport: Transport) -> Usage {
  Usage {
    loss: transport.loss(),
    sent: transport.shipments.map(shipments => shipments.sum(shipment => shipment.amount)),
  }
}

// The stock, what's on hand and the result go by depot.
pub fn find_needs(
  disasters: [Disaster],
  supply: Size,
  stock: [Int],
  on_hand: [Pallets],
) -> List<Need> {
  var usages = disasters.map(disaster => Usage(disaster.share_out(supply, stock)))
  var kept = copy stock, missed_in: List<Size?> = List.filled(stock.size, none)
  own = List.filled_by(stock.size, depot => (depot, Int(on_hand[depot])))
  for (depot, least) in own + List.filled_by(stock.size, depot => (depot, 0)) {
    if kept[depot] <= least or missed_in[depot] is not none { continue }
    kept[depot] = least

    // The heaviest users go first, so that most of the others' deliveries fit as they are.
    order = List.filled_by(usages.size, i => i).sorted_by(i => -usages[i].sent[depot])
    for i in order {
      while usages[i].sent[depot] > kept[depot] {
        trial = disasters[i].share_out(supply, kept)
        extra_loss = trial.loss() - usages[i].loss
        if extra_loss == 0 {
          usages[i] = Usage(trial)
        } else {
          // No pallet saves more than the depot's price, so it takes at least this many. That's
          // Newton's method, whose steps are few however many pallets there are.
          price = trial.prices[depot]
          kept[depot] += Int((extra_loss + price - 1) / price)
          missed_in[depot] = i
        }
      }
    }
  }

  List.filled_by(stock.size, depot => Need { pallets: kept[depot], missed_in: missed_in[depot] })
}

// What the warehouse has to do to turn one supply's stock on hand into a plan's.
part orders_proof

import ./intake { lacking, outlay_is_least, is_free_to_keep, is_worth_moving, outlay }
import ./problem { Price, Supply }
import ./stock { Stock }
import ./sums { at }

pub data Move { giver: Size, receiver: Size, pallets: Int }

pub data Orders {
  released: List<Int>,  // by depot
  moves: List<Move>,    // by giver, and then by receiver
  bought: List<Int>,    // by depot
}

pub spec fn given(moves: [Move], depot: Int) -> Int {
  moves.sum(each => if each.giver == depot { each.pallets } else { 0 })
}

pub spec fn taken(moves: [Move], depot: Int) -> Int {
  moves.sum(each => if each.receiver == depot { each.pallets } else { 0 })
}

// Carrying them out leaves just what's `held` in each depot, and no depot gives up a pallet that it
// doesn't have on hand.
pub spec fn Orders.lead_to(self, held: [Int], supply: Supply, move_cost: Price?) -> Bool {
  @released.size == @bought.size == held.size == supply.on_hand.size
    and (move_cost is not none or @moves.is_empty())
    and (every each in @moves {
      each.pallets > 0 and each.giver < held.size and each.receiver < held.size
    })
    and every depot, count in held {
      kept = supply.on_hand[depot] - @released[depot] - given(@moves, depot)
      @released[depot] >= 0
        and @bought[depot] >= 0
        and kept >= 0
        and kept + taken(@moves, depot) + @bought[depot] == count
    }
}

pub spec fn Orders.cost(self, supply: Supply, move_cost: Price?) -> Int {
  @bought.sum() * supply.cost + @moves.sum(each => each.pallets) * (move_cost else 0)
}

// The orders for each supply. They lead to this very stock, and cost just what it says is spent.
pub fn for_stock(stock: Stock) -> List<Orders> {
  claim result.size == stock.supplies.size and every index, supply in stock.supplies {
    result[index].lead_to(stock.held(index), supply, stock.move_cost)
      and result[index].cost(supply, stock.move_cost)
        == outlay(supply, stock.move_cost, stock.held(index))
  }

  held = stock.by_supply()
  List.filled_by(held.size, supply => Orders(stock.supplies[supply], stock.move_cost, held[supply]))
}

// What's `held` goes by depot.
pub fn Orders.new(supply: Supply, move_cost: Price?, held: [Int]) -> Orders {
  require held.size == supply.on_hand.size, held.all(count => count >= 0)
  claim result.lead_to(held, supply, move_cost)
  claim result.cost(supply, move_cost) == outlay(supply, move_cost, held)

  // Whatever other orders move, they cost no less.
  claim every other: Orders {
    if other.lead_to(held, supply, move_cost) {
      result.cost(supply, move_cost) <= other.cost(supply, move_cost)
    }
  } by {
    none_cost_less(other, supply, move_cost, held)
  }

  claim every depot, count in result.released {
    if count > 0 { is_free_to_keep(supply, move_cost, held, depot) }
  }

  var spare = List.filled_by(held.size, depot => max(supply.on_hand[depot] - held[depot], 0))
  var lacked = List.filled_by(held.size, depot => max(held[depot] - supply.on_hand[depot], 0))
  var moves = List<Move>()
  proof gaps_add_up(supply, held, spare, lacked, held.size)
  if is_worth_moving(supply, move_cost) {
    for giver in 0..held.size {
      invariant is_under_way(supply, held, spare, lacked, moves)
      invariant (every depot in 0..giver { spare[depot] == 0 })
        or every count in lacked { count == 0 }

      for receiver in 0..held.size {
        invariant is_under_way(supply, held, spare, lacked, moves)
        invariant (every depot in 0..giver { spare[depot] == 0 })
          or every count in lacked { count == 0 }
        invariant spare[giver] == 0 or every depot in 0..receiver { lacked[depot] == 0 }

        pallets = min(spare[giver], lacked[receiver])
        if pallets == 0 { continue }
        spare[giver] -= pallets
        lacked[receiver] -= pallets
        moves.push(Move { giver, receiver, pallets })
      }
    }
  }

  prove not is_worth_moving(supply, move_cost) or spare.sum() == 0 or lacked.sum() == 0
  prove spare.sum() >= 0 and lacked.sum() >= 0
  prove every count in spare { count <= spare.sum() }
  prove lacked.sum() == intake.to_buy(supply, move_cost, held)
  Orders { released: spare, moves, bought: lacked }
}

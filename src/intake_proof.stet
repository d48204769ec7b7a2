// Why the outlay is the least that a stock can cost, and never falls as the stock grows.
part of intake

pub proof fn intake_is_between(supply: Supply, move_cost: Price?, held: [Int]) {
  require held.size == supply.on_hand.size, every count in held { count >= 0 }
  claim max(held.sum() - supply.on_hand.sum(), 0) <= to_buy(supply, move_cost, held) <= held.sum()
  claim 0 <= to_move(supply, move_cost, held) <= most_moved(supply, move_cost)
  claim outlay(supply, move_cost, held) >= 0
}

// No other numbers of moves and purchases that could make up the stock cost less.
pub proof fn outlay_is_least(
  supply: Supply,
  move_cost: Price?,
  held: [Int],
  moved: Int,
  bought: Int,
) {
  require held.size == supply.on_hand.size, moved >= 0, move_cost is not none or moved == 0
  require moved + bought >= lacking(supply, held),
    bought >= max(held.sum() - supply.on_hand.sum(), 0)
  claim outlay(supply, move_cost, held) <= bought * supply.cost + moved * (move_cost else 0)
}

pub proof fn less_costs_no_more(supply: Supply, move_cost: Price?, less: [Int], more: [Int]) {
  require less.size == more.size == supply.on_hand.size
  require every depot, count in less { count <= more[depot] }
  claim to_buy(supply, move_cost, less) <= to_buy(supply, move_cost, more)
  claim outlay(supply, move_cost, less) <= outlay(supply, move_cost, more)

  prove lacking(supply, less) <= lacking(supply, more)
}

pub proof fn own_pallets_are_free(supply: Supply, move_cost: Price?, held: [Int]) {
  require held.size == supply.on_hand.size
  require every depot, count in held { count <= supply.on_hand[depot] }
  claim outlay(supply, move_cost, held) == 0
}

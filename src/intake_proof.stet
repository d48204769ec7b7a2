// Why the outlay is the least that a stock can cost, and never falls as the stock grows.
part of intake

proof fn lacking_is_between(supply: Supply, held: [Int], count: Int) {
  require 0 <= count <= held.size == supply.on_hand.size

  spec lacked = range_list(0, count).sum(i => max(at(held, i) - at(supply.on_hand, i), 0))
  claim lacked >= 0 and lacked >= held[..count].sum() - supply.on_hand[..count].sum()
  claim if every each in held { each >= 0 } { lacked <= held[..count].sum() }

  if count > 0 { lacking_is_between(supply, held, count - 1) }
}

pub proof fn intake_is_between(supply: Supply, move_cost: Price?, held: [Int]) {
  require held.size == supply.on_hand.size, every count in held { count >= 0 }
  claim max(held.sum() - supply.on_hand.sum(), 0) <= to_buy(supply, move_cost, held) <= held.sum()
  claim 0 <= to_move(supply, move_cost, held) <= most_moved(supply, move_cost)
  claim outlay(supply, move_cost, held) >= 0

  lacking_is_between(supply, held, held.size)
}

// No other numbers of moves and purchases that could make up the stock cost less.
pub proof fn outlay_is_least(
  supply: Supply,
  move_cost: Price?,
  held: [Int],
  moved: Int,
  bought: Int,
) {
  require held.size == supply.on_hand.size, moved >= 0, move_cost is not none or moved == 0
  require moved + bought >= lacking(supply, held),
    bought >= max(held.sum() - supply.on_hand.sum(), 0)
  claim outlay(supply, move_cost, held) <= bought * supply.cost + moved * (move_cost else 0)

  least = to_buy(supply, move_cost, held)
  price = Int(move_cost else 0)
  if is_worth_moving(supply, move_cost) {
    prove (bought - least) * (supply.cost - price) >= 0
    prove (moved + bought - lacking(supply, held)) * price >= 0
  } else {
    prove moved * price >= moved * supply.cost
    prove (moved + bought - least) * supply.cost >= 0
  }
}

pub proof fn less_costs_no_more(supply: Supply, move_cost: Price?, less: [Int], more: [Int]) {
  require less.size == more.size == supply.on_hand.size
  require every depot, count in less { count <= more[depot] }
  claim to_buy(supply, move_cost, less) <= to_buy(supply, move_cost, more)
  claim outlay(supply, move_cost, less) <= outlay(supply, move_cost, more)

  prove less.sum() <= more.sum()
  prove lacking(supply, less) <= lacking(supply, more)

  lacking_is_between(supply, more, more.size)
  outlay_is_least(
    supply,
    move_cost,
    less,
    to_move(supply, move_cost, more),
    to_buy(supply, move_cost, more),
  )
}

pub proof fn own_pallets_are_free(supply: Supply, move_cost: Price?, held: [Int]) {
  require held.size == supply.on_hand.size
  require every depot, count in held { count <= supply.on_hand[depot] }
  claim outlay(supply, move_cost, held) == 0

  prove lacking(supply, held) == 0

  lacking_is_between(supply, held, held.size)
}

// Why the orders lead to their stock, and why no others do so for less.
part of orders

// What each depot can still spare, and still lacks, after these moves.
spec fn is_under_way(
  supply: Supply,
  held: [Int],
  spare: [Int],
  lacked: [Int],
  moves: [Move],
) -> Bool {
  spare.size == lacked.size == held.size == supply.on_hand.size
    and (every each in moves {
      each.pallets > 0 and each.giver < held.size and each.receiver < held.size
    })
    and (every depot, count in held {
      0 <= spare[depot] == max(supply.on_hand[depot] - count, 0) - given(moves, depot)
        and 0 <= lacked[depot] == max(count - supply.on_hand[depot], 0) - taken(moves, depot)
    })
    and lacked.sum() == lacking(supply, held) - moves.sum(each => each.pallets)
    and lacked.sum() - spare.sum() == held.sum() - supply.on_hand.sum()
}

proof fn gaps_add_up(supply: Supply, held: [Int], spare: [Int], lacked: [Int], count: Int) {
  require 0 <= count <= held.size, spare.size == lacked.size == held.size == supply.on_hand.size
  require every depot, each in held {
    spare[depot] == max(supply.on_hand[depot] - each, 0)
      and lacked[depot] == max(each - supply.on_hand[depot], 0)
  }

  claim lacked[..count].sum()
    == range_list(0, count).sum(i => max(at(held, i) - at(supply.on_hand, i), 0))
  claim lacked[..count].sum() - spare[..count].sum()
    == held[..count].sum() - supply.on_hand[..count].sum()

  if count > 0 { gaps_add_up(supply, held, spare, lacked, count - 1) }
}

proof fn none_cost_less(orders: Orders, supply: Supply, move_cost: Price?, held: [Int]) {
  require orders.lead_to(held, supply, move_cost)
  claim outlay(supply, move_cost, held) <= orders.cost(supply, move_cost)

  depots_add_up(orders, supply, move_cost, held, held.size)
  moved = orders.moves.sum(each => each.pallets)
  outlay_is_least(supply, move_cost, held, moved, orders.bought.sum())
}

// What holds for each depot holds for the first `count` together.
proof fn depots_add_up(orders: Orders, supply: Supply, move_cost: Price?, held: [Int], count: Int) {
  require orders.lead_to(held, supply, move_cost), 0 <= count <= held.size

  spec sent = orders.moves.sum(each => if each.giver < count { each.pallets } else { 0 })
  spec arrived = orders.moves.sum(each => if each.receiver < count { each.pallets } else { 0 })
  spec bought = orders.bought[..count].sum()
  claim bought >= 0
  claim held[..count].sum() <= supply.on_hand[..count].sum() - sent + arrived + bought
  claim range_list(0, count).sum(i => max(at(held, i) - at(supply.on_hand, i), 0))
    <= arrived + bought

  if count > 0 {
    last = count - 1
    depots_add_up(orders, supply, move_cost, held, last)
    prove arrived
      == orders.moves.sum(each => if each.receiver < last { each.pallets } else { 0 })
        + taken(orders.moves, last)
    prove given(orders.moves, last) >= 0 and taken(orders.moves, last) >= 0
  }
}

// Why `spent` keeps up with the pallets.
part of stock

proof fn nothing_is_spent(pallets: [List<Pallets>], problem: Problem, count: Int) {
  require pallets.size == problem.depots.size, 0 <= count <= problem.supplies.size
  require every depot, held in pallets {
    held.size == problem.supplies.size
      and every index, supply in problem.supplies { held[index] <= supply.on_hand[depot] }
  }

  claim spent_on(pallets, problem.supplies, problem.move_cost, count) == 0

  if count > 0 {
    nothing_is_spent(pallets, problem, count - 1)
    own_pallets_are_free(problem.supplies[count - 1], problem.move_cost, column(pallets, count - 1))
  }
}

proof fn one_slot_changes(
  before: Stock,
  after: [List<Pallets>],
  depot: Int,
  supply: Int,
  change: Int,
  count: Int,
) {
  require 0 <= depot < before.spaces.size, 0 <= supply < before.supplies.size
  require 0 <= count <= before.supplies.size, after.size == before.spaces.size
  require every d, held in after {
    held.size == before.supplies.size and every s, each in held {
      each == before.pallets[d][s] + if d == depot and s == supply { change } else { 0 }
    }
  }

  spec price = before.exact_price_of(depot, supply, change)
  claim spent_on(after, before.supplies, before.move_cost, count)
    == before.spent_on(count) + if supply < count { price } else { 0 }
  claim if change <= 0 { price <= 0 }

  held = before.held(supply)
  prove column(after, supply) == held.with_item_at(depot, held[depot] + change)
  if change <= 0 {
    less_costs_no_more(before.supplies[supply], before.move_cost, column(after, supply), held)
  }

  if count > 0 {
    one_slot_changes(before, after, depot, supply, change, count - 1)
    prove count - 1 == supply or column(after, count - 1) == before.held(count - 1)
  }
}

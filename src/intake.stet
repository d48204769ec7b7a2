// How many pallets of one supply have to be moved or bought, to get from the stock on hand to a
// plan's. What's `held` is the plan's stock of that supply, by depot.
part intake_proof

import ./problem { Price, Problem, Supply }
import ./sums { at }

pub data Intake { moved: Int, bought: Int }

// A pallet that another depot can spare is moved, unless buying is cheaper.
pub fn is_worth_moving(supply: Supply, move_cost: Price?) -> Bool {
  move_cost is some(cost) and cost <= supply.cost
}

// What the depots lack in all, once each has kept its own pallets.
pub spec fn lacking(supply: Supply, held: [Int]) -> Int {
  range_list(0, held.size).sum(depot => max(at(held, depot) - at(supply.on_hand, depot), 0))
}

pub spec fn to_buy(supply: Supply, move_cost: Price?, held: [Int]) -> Int {
  if not is_worth_moving(supply, move_cost) { return lacking(supply, held) }
  max(held.sum() - supply.on_hand.sum(), 0)
}

pub spec fn to_move(supply: Supply, move_cost: Price?, held: [Int]) -> Int {
  lacking(supply, held) - to_buy(supply, move_cost, held)
}

pub spec fn most_moved(supply: Supply, move_cost: Price?) -> Int {
  if is_worth_moving(supply, move_cost) { supply.on_hand.sum() } else { 0 }
}

// What those purchases and moves cost.
pub spec fn outlay(supply: Supply, move_cost: Price?, held: [Int]) -> Int {
  to_buy(supply, move_cost, held) * supply.cost
    + to_move(supply, move_cost, held) * (move_cost else 0)
}

pub fn Intake.new(supply: Supply, move_cost: Price?, held: [Int]) -> Intake {
  require held.size == supply.on_hand.size
  claim result.moved == to_move(supply, move_cost, held)
  claim result.bought == to_buy(supply, move_cost, held)

  var lacked = 0, spare = 0
  for depot, count in held {
    invariant lacked == range_list(0, depot).sum(i => max(at(held, i) - at(supply.on_hand, i), 0))
    invariant lacked - spare == held[..depot].sum() - supply.on_hand[..depot].sum()

    lacked += max(count - supply.on_hand[depot], 0)
    spare += max(supply.on_hand[depot] - count, 0)
  }

  moved = if is_worth_moving(supply, move_cost) { min(lacked, spare) } else { 0 }
  Intake { moved, bought: lacked - moved }
}

pub fn Intake.cost(self, supply: Supply, move_cost: Price?) -> i128 {
  claim result == @bought * supply.cost + @moved * (move_cost else 0)

  i128(@bought) * supply.cost + i128(@moved) * (move_cost else 0)
}

// What every supply's intake would cost for amounts that needn't be whole. They go by supply and
// then by depot.
pub fn spent_on_fractions(problem: Problem, amounts: [List<F64>]) -> F64 {
  var spent = 0.0
  for index, supply in problem.supplies {
    var lacked = 0.0, spare = 0.0
    for depot, amount in amounts[index] {
      lacked += max(amount - F64(supply.on_hand[depot]), 0.0)
      spare += max(F64(supply.on_hand[depot]) - amount, 0.0)
    }

    moved = if is_worth_moving(supply, problem.move_cost) { min(lacked, spare) } else { 0.0 }
    spent += (lacked - moved) * F64(supply.cost) + moved * F64(problem.move_cost else 0)
  }

  spent
}

// The depot could keep one more of its own pallets, with no more bought or moved.
pub spec fn is_free_to_keep(supply: Supply, move_cost: Price?, held: [Int], depot: Int) -> Bool {
  at(held, depot) < at(supply.on_hand, depot)
    and (not is_worth_moving(supply, move_cost) or held.sum() < supply.on_hand.sum())
}

// How many it could keep like that.
pub fn free_to_keep(supply: Supply, move_cost: Price?, held: [Int], depot: Size) -> Int {
  claim (result > 0) == is_free_to_keep(supply, move_cost, held, depot)

  spare = max(supply.on_hand[depot] - held[depot], 0)
  if not is_worth_moving(supply, move_cost) { return spare }
  min(spare, max(supply.on_hand.sum(count => Int(count)) - held.sum(), 0))
}

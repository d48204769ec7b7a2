// What's stored in each depot. No Stock can exist that breaks a depot's space or the budget.
part stock_proof

import ./intake { Intake, less_costs_no_more, outlay, own_pallets_are_free }
import ./problem { Pallets, Price, Problem, Supply, Total }
import ./sums { Point, at }

pub type Stock {
  pub readonly pallets: List<List<Pallets>>,  // by depot, and then by supply
  pub readonly spent: Total,                  // on purchases and moves
  pub readonly spaces: List<Pallets>,
  pub readonly supplies: List<Supply>,
  pub readonly move_cost: Price?,
  pub readonly budget: Total,
}
  claim @pallets.size == @spaces.size
  claim every supply in @supplies { supply.on_hand.size == @spaces.size }
  claim every held in @pallets { held.size == @supplies.size }
  claim every depot in 0..@spaces.size { @pallets[depot].sum() <= @spaces[depot] }
  claim @spent == spent_on(@pallets, @supplies, @move_cost, @supplies.size)
  claim @spent <= @budget

pub spec fn Stock.has_limits_of(self, problem: Problem) -> Bool {
  @budget == problem.budget
    and @spaces == problem.depots.map(depot => depot.space)
    and identical(@supplies, problem.supplies)
    and @move_cost == problem.move_cost
}

pub spec fn Stock.has_same_limits(self, other: Stock) -> Bool {
  @budget == other.budget
    and @spaces == other.spaces
    and identical(@supplies, other.supplies)
    and @move_cost == other.move_cost
}

// The point's slots hold just this stock.
pub spec fn Stock.is_at(self, point: Point) -> Bool {
  every supply in 0..@supplies.size, depot in 0..@spaces.size {
    point.held(supply, @spaces.size)[depot] == @pallets[depot][supply]
  }
}

// No slot holds more than the other stock's does.
pub spec fn Stock.is_part_of(self, other: Stock) -> Bool {
  @has_same_limits(other) and every depot in 0..@spaces.size, supply in 0..@supplies.size {
    @pallets[depot][supply] <= other.pallets[depot][supply]
  }
}

// No slot holds more than the other stock's does, unless it's all on hand there.
pub spec fn Stock.adds_only_its_own_to(self, other: Stock) -> Bool {
  @has_same_limits(other) and every depot in 0..@spaces.size, supply in 0..@supplies.size {
    @pallets[depot][supply]
      <= max(other.pallets[depot][supply], at(@supplies[supply].on_hand, depot))
  }
}

// It's just what the depots hold already.
pub spec fn Stock.is_on_hand(self) -> Bool {
  every index, supply in @supplies { @held(index) == supply.on_hand }
}

pub fn Stock.empty(problem: Problem) -> Stock {
  claim result.has_limits_of(problem)
  claim every held in result.pallets {
    every count in held { count == 0 }
  }

  nothing: List<Pallets> = List.filled(problem.supplies.size, 0)
  pallets = List.filled(problem.depots.size, nothing)
  proof nothing_is_spent(pallets, problem, problem.supplies.size)
  Stock {
    pallets,
    spent: 0,
    spaces: problem.depots.map(depot => depot.space),
    supplies: problem.supplies,
    move_cost: problem.move_cost,
    budget: problem.budget,
  }
}

pub fn Stock.on_hand(problem: Problem) -> Stock {
  claim result.has_limits_of(problem) and result.is_on_hand() and result.spent == 0

  pallets = List.filled_by(problem.depots.size, depot => {
    problem.supplies.map(supply => supply.on_hand[depot])
  })

  prove every i, depot in problem.depots { pallets[i].sum() <= depot.space }
  proof nothing_is_spent(pallets, problem, problem.supplies.size)
  Stock { ..Stock.empty(problem), pallets }
}

// How many more pallets a depot has space for.
pub fn Stock.room(self, depot: Size) -> Int { @spaces[depot] - @pallets[depot].sum() }

// Keeps, moves or buys the pallets if there's space and money for all of them, and says whether it
// did.
pub fn Stock.add(edit self, depot: Size, supply: Size, count: Pallets) -> Bool {
  require depot < @spaces.size, supply < @supplies.size
  claim @has_same_limits(old self)
  claim result
    == ((old @pallets[depot]).sum() + count <= @spaces[depot]
      and old @spent + (old self).exact_price_of(depot, supply, count) <= @budget)
  claim @pallets[depot][supply] == old @pallets[depot][supply] + if result { count } else { 0 }

  // No other slot changes.
  claim every d in 0..@spaces.size, s in 0..@supplies.size {
    (d == depot and s == supply) or @pallets[d][s] == (old @pallets)[d][s]
  }

  price = @price_of(depot, supply, count)
  if @pallets[depot].sum() + count > @spaces[depot] or @spent + price > @budget { return false }

  spec before = self
  @pallets[depot][supply] += count
  @spent += Int(price)
  proof one_slot_changes(before, @pallets, depot, supply, count, @supplies.size)
  true
}

// Leaves out some of the pallets, and gets back their price.
pub fn Stock.remove(edit self, depot: Size, supply: Size, count: Pallets) {
  require depot < @spaces.size, supply < @supplies.size, count <= @pallets[depot][supply]
  claim @has_same_limits(old self)
  claim @spent <= old @spent
  claim every d in 0..@spaces.size, s in 0..@supplies.size {
    @pallets[d][s] == (old @pallets)[d][s] - if d == depot and s == supply { count } else { 0 }
  }

  price = @price_of(depot, supply, -count)
  spec before = self
  @pallets[depot][supply] -= count
  @spent += Int(price)
  proof one_slot_changes(before, @pallets, depot, supply, -count, @supplies.size)
}

// How much more would be spent with this change to one slot.
spec fn Stock.exact_price_of(self, depot: Int, index: Int, change: Int) -> Int {
  supply = @supplies.get(index) else return 0
  held = @held(index)
  if not 0 <= depot < held.size { return 0 }
  outlay(supply, @move_cost, held.with_item_at(depot, held[depot] + change))
    - outlay(supply, @move_cost, held)
}

fn Stock.price_of(self, depot: Size, index: Size, change: Int) -> i128 {
  claim result == @exact_price_of(depot, index, change)

  supply = @supplies[index]
  var held = @pallets.map(by_supply => Int(by_supply[index]))
  before = Intake(supply, @move_cost, held).cost(supply, @move_cost)
  held[depot] += change
  Intake(supply, @move_cost, held).cost(supply, @move_cost) - before
}

// The pallets by supply, and then by depot. This view is what's priced, and `pallets` is printed.
pub fn Stock.by_supply(self) -> List<List<Int>> {
  claim result.size == @supplies.size
  claim every supply, held in result {
    held.size == @spaces.size and every depot, count in held { count == @pallets[depot][supply] }
  }

  List.filled_by(@supplies.size, supply => @pallets.map(held => Int(held[supply])))
}

// One supply's pallets, by depot.
pub spec fn Stock.held(self, supply: Int) -> [Int] { column(@pallets, supply) }

// What's spent on the first `count` supplies.
pub spec fn Stock.spent_on(self, count: Int) -> Int {
  spent_on(@pallets, @supplies, @move_cost, count)
}

spec fn spent_on(
  pallets: [List<Pallets>],
  supplies: [Supply],
  move_cost: Price?,
  count: Int,
) -> Int {
  range_list(0, count).sum(index => {
    if supplies.get(index) is some(supply) {
      outlay(supply, move_cost, column(pallets, index))
    } else {
      0
    }
  })
}

spec fn column(pallets: [List<Pallets>], supply: Int) -> [Int] {
  pallets.map(held => Int(held.get(supply) else 0))
}

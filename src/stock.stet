// What's stored in each depot. No Stock can exist that breaks a depot's space or the budget.
import ./problem { Pallets, Price, Problem, Total }
import ./sums { Point }

// What a depot's pallets cost, for the first `count` supplies.
spec fn price_of(pallets: [Pallets], prices: [Price], count: Int) -> Int {
  if count <= 0 { return 0 }
  price_of(pallets, prices, count - 1)
    + (pallets.get(count - 1) else 0) * (prices.get(count - 1) else 0)
}

pub type Stock {
  pub readonly pallets: List<List<Pallets>>,  // by depot, and then by supply
  pub readonly spent: Total,
  pub readonly spaces: List<Pallets>,
  pub readonly prices: List<Price>,
  pub readonly budget: Total,
}
  claim @pallets.size == @spaces.size
  claim every held in @pallets { held.size == @prices.size }
  claim every depot in 0..@spaces.size { @pallets[depot].sum() <= @spaces[depot] }
  claim @spent == @pallets.sum(held => price_of(held, @prices, @prices.size))
  claim @spent <= @budget

pub spec fn Stock.has_limits_of(self, problem: Problem) -> Bool {
  @budget == problem.budget
    and @spaces == problem.depots.map(depot => depot.space)
    and @prices == problem.supplies.map(supply => supply.cost)
}

// The point's slots hold just this stock.
pub spec fn Stock.is_at(self, point: Point) -> Bool {
  every supply in 0..@prices.size, depot in 0..@spaces.size {
    point.held(supply, @spaces.size)[depot] == @pallets[depot][supply]
  }
}

// No slot holds more than the other stock's does.
pub spec fn Stock.is_part_of(self, other: Stock) -> Bool {
  @spaces == other.spaces
    and @prices == other.prices
    and @budget == other.budget
    and every depot in 0..@spaces.size, supply in 0..@prices.size {
      @pallets[depot][supply] <= other.pallets[depot][supply]
    }
}

pub fn Stock.empty(problem: Problem) -> Stock {
  claim result.has_limits_of(problem)
  claim every held in result.pallets {
    every count in held { count == 0 }
  }

  nothing: List<Pallets> = List.filled(problem.supplies.size, 0)
  Stock {
    pallets: List.filled(problem.depots.size, nothing),
    spent: 0,
    spaces: problem.depots.map(depot => depot.space),
    prices: problem.supplies.map(supply => supply.cost),
    budget: problem.budget,
  }
}

// Buys the pallets if there's space and money for all of them, and says whether it did.
pub fn Stock.add(edit self, depot: Size, supply: Size, count: Pallets) -> Bool {
  require depot < @spaces.size, supply < @prices.size
  claim @spaces == old @spaces and @prices == old @prices and @budget == old @budget
  claim result
    == ((old @pallets[depot]).sum() + count <= @spaces[depot]
      and old @spent + count * @prices[supply] <= @budget)
  claim @pallets[depot][supply] == old @pallets[depot][supply] + if result { count } else { 0 }

  // No other slot changes.
  claim every d in 0..@spaces.size, s in 0..@prices.size {
    (d == depot and s == supply) or @pallets[d][s] == (old @pallets)[d][s]
  }

  price = count * @prices[supply]
  if @pallets[depot].sum() + count > @spaces[depot] or @spent + price > @budget { return false }

  spec before = @pallets[depot]
  @pallets[depot][supply] += count
  @spent += price
  proof price_of_more(before, @pallets[depot], @prices, @prices.size, supply, count)
  true
}

// Leaves out some of the pallets, and gets back their price.
pub fn Stock.remove(edit self, depot: Size, supply: Size, count: Pallets) {
  require depot < @spaces.size, supply < @prices.size, count <= @pallets[depot][supply]
  claim @spaces == old @spaces and @prices == old @prices and @budget == old @budget
  claim @spent <= old @spent
  claim every d in 0..@spaces.size, s in 0..@prices.size {
    @pallets[d][s] == (old @pallets)[d][s] - if d == depot and s == supply { count } else { 0 }
  }

  spec before = @pallets[depot]
  @pallets[depot][supply] -= count
  @spent -= count * @prices[supply]
  proof price_of_more(@pallets[depot], before, @prices, @prices.size, supply, count)
}

// The pallets by supply, and then by depot. This view is what's priced, and `pallets` is printed.
pub fn Stock.by_supply(self) -> List<List<Int>> {
  claim result.size == @prices.size
  claim every supply, held in result {
    held.size == @spaces.size and every depot, count in held { count == @pallets[depot][supply] }
  }

  List.filled_by(@prices.size, supply => @pallets.map(held => Int(held[supply])))
}

// One supply's pallets, by depot.
pub spec fn Stock.held(self, supply: Int) -> [Int] {
  @pallets.map(held => Int(held.get(supply) else 0))
}

// What's spent on the first `count` supplies.
pub spec fn Stock.spent_on(self, count: Int) -> Int {
  range_list(0, count).sum(supply => @held(supply).sum() * (@prices.get(supply) else 0))
}

// The spending adds up by supply as it does by depot.
pub proof fn Stock.spent_by_supply(self, count: Int) {
  require 0 <= count <= @prices.size
  claim @spent_on(count) == @pallets.sum(held => price_of(held, @prices, count))
  claim if count == @prices.size { @spent_on(count) == @spent }

  if count > 0 {
    @spent_by_supply(count - 1)
    one_more_supply(@pallets, @prices, count - 1)
  }
}

proof fn one_more_supply(pallets: [List<Pallets>], prices: [Price], supply: Int) {
  require 0 <= supply < prices.size
  claim pallets.sum(held => price_of(held, prices, supply + 1))
    == pallets.sum(held => price_of(held, prices, supply))
      + pallets.map(held => Int(held.get(supply) else 0)).sum() * prices[supply]

  if pallets.size > 0 { one_more_supply(pallets[..pallets.size - 1], prices, supply) }
}

proof fn price_of_more(
  before: [Pallets],
  after: [Pallets],
  prices: [Price],
  count: Int,
  supply: Int,
  added: Int,
) {
  require before.size == after.size == prices.size, 0 <= supply < prices.size, count <= prices.size
  require every i in 0..before.size {
    after[i] == before[i] + if i == supply { added } else { 0 }
  }

  claim price_of(after, prices, count)
    == price_of(before, prices, count) + if supply < count { added * prices[supply] } else { 0 }

  if count > 0 {
    price_of_more(before, after, prices, count - 1, supply, added)
  }
}

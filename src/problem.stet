// The question that the planners ask, with every name replaced by a position in a list.
//
// All money is in cents. Roads join places, which are numbered with the depots first and the towns
// after them.

// The limits are far above any real relief budget, and keep the arithmetic exact.
pub const max_pallets = 1_000_000_000
pub const max_price = 1_000_000_000
pub const max_total = 100_000_000_000_000
pub const max_total_weight = 1_000_000_000_000_000

pub type Pallets = Int where 0 <= it <= max_pallets

// Cents for one pallet.
pub type Price = Int where 0 <= it <= max_price

// Cents for a whole budget, or for all that a scenario loses.
pub type Total = Int where 0 <= it <= max_total

// How likely a scenario is, relative to the others.
pub type Weight = Int where 1 <= it <= max_total_weight

pub data Supply {
  name: Text,
  cost: Price,
  shortage_cost: Price,
  on_hand: List<Pallets>,  // by depot
}

pub data Depot { name: Text, space: Pallets }

// A road can be driven both ways.
pub data Road { name: Text, ends: (Size, Size), cost: Price }

pub data Scenario {
  name: Text,
  weight: Weight,
  needs: List<List<Pallets>>,  // by supply, and then by town
  washed_out_roads: Set<Int>,
  lost_depots: Set<Int>,
}

pub data Problem {
  budget: Total,
  move_cost: Price? = none,     // Without one, nothing is moved.
  airlift_cost: Price? = none,  // Without one, nothing is flown.
  supplies: List<Supply>,
  depots: List<Depot>,
  towns: List<Text>,
  roads: List<Road>,
  scenarios: List<Scenario>,
}
  where every scenario in scenarios {
    scenario.needs.size == supplies.size
      and every needs in scenario.needs { needs.size == towns.size }
  },
    every supply in supplies { supply.on_hand.size == depots.size },
    every i, depot in depots {
      supplies.sum(supply => Int(supply.on_hand.get(i) else 0)) <= depot.space
    }

// Whether any depot has a pallet already.
pub fn Problem.has_stock_on_hand(self) -> Bool { is_any_on_hand(@supplies) }

pub fn is_any_on_hand(supplies: [Supply]) -> Bool {
  supplies.any(supply => supply.on_hand.any(count => count > 0))
}

// It has a need for each of the problem's supplies and towns, as the problem's own scenarios do.
pub spec fn Scenario.fits(self, problem: Problem) -> Bool {
  @needs.size == problem.supplies.size
    and every needs in @needs { needs.size == problem.towns.size }
}

// Whether the town needs anything. A junction never does.
pub fn Scenario.has_need_in(self, town: Int) -> Bool {
  @needs.any(needs => needs.get(town) is some(need) and need > 0)
}

pub fn Problem.place_of_town(self, town: Int) -> Int { @depots.size + town }

// What the scenario loses if nothing is delivered. No stock makes it lose more.
pub fn Scenario.loss_without_stock(self, supplies: [Supply]) -> i128 {
  claim result == @worst_loss(supplies)

  var loss: i128 = 0
  for supply, needs in @needs { loss += i128(needs.sum()) * supplies[supply].shortage_cost }
  loss
}

pub spec fn Scenario.total_need(self, supply: Int) -> Int { (@needs.get(supply) else []).sum() }

pub spec fn Scenario.worst_loss(self, supplies: [Supply]) -> Int {
  range_list(0, @needs.size)
    .sum(supply => @total_need(supply) * (supplies.get(supply)?.shortage_cost else 0))
}

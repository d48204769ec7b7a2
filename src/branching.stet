// Chooses where to split a region, by how much earlier splits of each variable raised the bound.
// Those averages are known as pseudocosts.
import ./certificate { Region }
import ./master { Limit, purchase_of, slot_count }
import ./problem { Problem }
import ./rounding { noise }

type Side = down | up

// One half of a split. It moves its variable by `distance` from the point that was proposed.
pub type Branch { pub readonly limit: Limit, side: Side, distance: F64 }

// The cents of bound gained for each pallet moved.
type Gains { total: F64 = 0.0, count: Int = 0 }

pub type Brancher {
  slot_count: Int,
  gains: List<[Gains; 2]>,  // by variable, and then by side
}

pub fn Brancher.new(problem: Problem) -> Brancher {
  whole_variables = purchase_of(problem, problem.supplies.size)
  Brancher { slot_count: slot_count(problem), gains: List.filled(whole_variables, [Gains {}; 2]) }
}

pub fn Brancher.record(edit self, branch: Branch, gain: Int) {
  if branch.distance <= noise { return }
  edit gains = @gains[branch.limit.variable][Int(branch.side)]
  gains.total += F64(gain) / branch.distance
  gains.count += 1
}

// Returns two halves that between them hold all of the region's plans, or none if it has only one.
pub fn Brancher.split(self, region: Region, point: [F64]) -> [Branch; 2]? {
  claim if result is some([down, up]) {
    down.limit.variable == up.limit.variable
      and down.limit.low == region.low[down.limit.variable]
      and down.limit.low <= down.limit.high
      and up.limit.low == down.limit.high + 1
      and up.limit.low <= up.limit.high
      and up.limit.high == region.high[up.limit.variable]
  }

  free = List.filled_by(@gains.size, i => Size(i)).filter(i => region.low[i] < region.high[i])
  if free.all(i => i >= @slot_count) { return none }

  variable = try free.max_by(i => @score(i, point[i]))
  (low, high) = (Int(region.low[variable]), Int(region.high[variable]))
  middle = point[variable].floor().to_int_clamped(low, high - 1)
  fraction = point[variable] - F64(middle)
  [
    Branch { limit: Limit { variable, low, high: middle }, side: :down, distance: fraction },
    Branch {
      limit: Limit { variable, low: middle + 1, high },
      side: :up,
      distance: 1.0 - fraction,
    },
  ]
}

// A purchase's fraction comes before a slot's, which can often just move to another depot and leave
// the bound where it was. Within each kind, a variable that hasn't been tried comes first.
fn Brancher.score(self, variable: Size, value: F64) -> (Int, Bool, F64) {
  fraction = value - value.floor()
  nearest = min(fraction, 1.0 - fraction)
  if nearest <= noise { return (0, false, 0.0) }

  priority = if variable >= @slot_count { 2 } else { 1 }
  [down, up] = @gains[variable]
  if down.count == 0 and up.count == 0 { return (priority, true, nearest) }
  (priority, false, down.expected(fraction) * up.expected(1.0 - fraction))
}

// This is at least a cent, so that a gain on one side still counts when the other has none.
fn Gains.expected(self, distance: F64) -> F64 { max(distance * @total / F64(max(@count, 1)), 1.0) }

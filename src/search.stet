// Benders decomposition inside branch and bound.
//
// Each round asks the master for stock, tries it on the scenarios and teaches the master their
// cuts. When cuts have little more to teach and the stock still has fractions, its region is split
// in two. The open regions always hold every plan that could beat the best one so far.
import ./bounds { Bounds }
import ./certificate { Region }
import ./master { Limit, Master, purchase_of, slot_count, slot_of }
import ./problem { Problem }
import ./risk { Risk, Weighting }
import ./rounding { noise, round_to_pallets }
import ./season { Plan, Season }
import ./stock { Stock }

// A region is split once new cuts explain less than this share of its gap.
const least_useful_surprise = 0.2

// Or once this many rounds in a row haven't raised its bound. So every search ends.
const most_stalled_rounds = 30

// An open region, none of whose plans costs less than `bound`.
type Node { limits: List<Limit>, bound: Int, stalled_rounds: Int = 0 }

fn is_more_promising(a: Node, b: Node) -> Bool {
  (a.bound, -a.limits.size) < (b.bound, -b.limits.size)
}

pub type Search {
  pub readonly problem: read Problem,
  pub readonly best: Plan,
  pub readonly rounds: Int = 0,
  season: Season,
  master: Master,
  open: Heap<Node>,
}

pub fn Search.new(problem: Problem, risk: Risk) -> Search {
  weighting = Weighting(problem.scenarios, risk)
  season = Season(problem, weighting)
  (best, _) = season.price(Stock.empty(problem))
  open = Heap.of([Node { limits: [], bound: 0 }], is_more_promising)
  Search { problem, best, season, master: Master(problem, weighting), open }
}

pub fn Search.bounds(self) -> Bounds {
  claim result.upper == @best.cost

  Bounds { lower: min(@open.peek()?.bound else @best.cost, @best.cost), upper: @best.cost }
}

// Works on the region with the lowest bound.
pub fn Search.run_round(edit self) {
  var node = @open.pop(is_more_promising) else return
  @rounds += 1

  region = @master.region(node.limits)
  proposal = @master.propose(region) else return
  node.stalled_rounds = if proposal.bound > node.bound { 0 } else { node.stalled_rounds + 1 }
  node.bound = max(node.bound, proposal.bound)
  if node.bound >= @best.cost { return }

  amounts = amounts_at(@problem, proposal.point)
  surprise = @master.learn(@season.cuts_at(amounts), proposal)
  (plan, cuts) = @season.price(round_to_pallets(@problem, amounts))
  _ = @master.learn(cuts, proposal)
  if plan.cost < @best.cost { @best = plan }
  if node.bound >= @best.cost { return }

  is_learning = surprise > least_useful_surprise * F64(@best.cost - node.bound)
  if is_learning and node.stalled_rounds < most_stalled_rounds {
    @open.push(node, is_more_promising)
    return
  }

  // A region that can't be split holds only the plan that was just priced.
  for half in split(@problem, region, proposal.point) {
    @open.push(Node { limits: node.limits + [half], bound: node.bound }, is_more_promising)
  }
}

// A point's pallets, by supply and then by depot.
fn amounts_at(problem: Problem, point: [F64]) -> List<List<F64>> {
  List.filled_by(problem.supplies.size, supply => {
    copy point[slot_of(problem, supply, 0)..slot_of(problem, supply + 1, 0)]
  })
}

// Returns two halves that between them hold all of the region's plans, or none if it has only one.
fn split(problem: Problem, region: Region, point: [F64]) -> List<Limit> {
  variable = variable_to_split(problem, region, point) else return []
  (low, high) = (Int(region.low[variable]), Int(region.high[variable]))
  middle = point[variable].floor().to_int_clamped(low, high - 1)
  [Limit { variable, low, high: middle }, Limit { variable, low: middle + 1, high }]
}

// A supply's purchase goes before its slots. Otherwise the fraction would just move to another
// depot, and the bound would hardly rise.
fn variable_to_split(problem: Problem, region: Region, point: [F64]) -> Size? {
  free = List
    .filled_by(purchase_of(problem, problem.supplies.size), i => Size(i))
    .filter(i => region.low[i] < region.high[i])
  if free.all(i => i >= slot_count(problem)) { return none }

  free
    .max_by(i => {
      fraction = (point[i] - point[i].round()).abs()
      (i >= slot_count(problem) and fraction > noise, fraction)
    })
    .map(i => i)
}

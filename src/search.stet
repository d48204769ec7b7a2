// Benders decomposition inside branch and bound.
//
// Each round asks the master for stock, tries it on the scenarios and teaches the master their
// cuts. When cuts have little more to teach and the stock still has fractions, its region is split
// in two. The open regions always hold every plan that could beat the best one so far.
import ./bounds { Bounds }
import ./branching { Branch, Brancher }
import ./certificate { Region }
import ./master { Limit, Master, slot_of }
import ./problem { Problem }
import ./risk { Risk, Weighting }
import ./rounding { round_to_pallets }
import ./season { Plan, Season }
import ./stock { Stock }

// A region is split once new cuts explain less than this share of its gap.
const least_useful_surprise = 0.2

// Or once this many rounds in a row haven't raised its bound. So every search ends.
const most_stalled_rounds = 30

// An open region, none of whose plans costs less than `bound`.
type Node { limits: List<Limit>, bound: Int, stalled_rounds: Int = 0, origin: Origin? = none }

// The split that made a region, and the bound before it.
type Origin { branch: Branch, bound: Int }

// What's left to do with a region after a round.
type Next = close | go_on | split(Region, point: List<F64>)

fn is_more_promising(a: Node, b: Node) -> Bool {
  (a.bound, -a.limits.size) < (b.bound, -b.limits.size)
}

pub type Search {
  pub readonly problem: read Problem,
  pub readonly risk: Risk,
  pub readonly best: Plan,
  pub readonly rounds: Int = 0,
  season: Season,
  master: Master,
  brancher: Brancher,
  open: Heap<Node>,
}
  claim @best.stock.has_limits_of(@problem)
  claim @best.adds_up(@problem, @risk) and @best.cannot_do_better(@problem)
  claim identical(@season.problem, @problem) and @season.weighting.risk == @risk
  claim identical(@master.layout.problem, @problem)
    and identical(@master.layout.weighting, @season.weighting)

pub fn Search.new(problem: Problem, risk: Risk) -> Search {
  claim identical(result.problem, problem) and result.risk == risk

  weighting = Weighting(problem.scenarios, risk)
  season = Season(problem, weighting)
  (best, _) = season.price(Stock.empty(problem))
  open = Heap.of([Node { limits: [], bound: 0 }], is_more_promising)
  Search {
    problem,
    risk,
    best,
    season,
    master: Master(problem, weighting),
    brancher: Brancher(problem),
    open,
  }
}

pub fn Search.bounds(self) -> Bounds {
  claim result.upper == @best.cost

  Bounds { lower: min(@open.peek()?.bound else @best.cost, @best.cost), upper: @best.cost }
}

// Works on the region with the lowest bound.
pub fn Search.run_round(edit self) {
  claim identical(@problem, old @problem) and @risk == old @risk and @best.cost <= old @best.cost

  var node = @open.pop(is_more_promising) else return
  @rounds += 1

  next = @tighten(edit node)
  if next is not :go_on and node.origin is some(origin) {
    @brancher.record(origin.branch, min(node.bound, @best.cost) - origin.bound)
  }

  match next {
    :close => {}
    :go_on => @open.push(node, is_more_promising)
    :split(region, point) => {
      // A region that can't be split holds only the plan that was just priced.
      branches = @brancher.split(region, point) else return
      for branch in branches {
        origin = Origin { branch, bound: node.bound }
        half = Node { limits: node.limits + [branch.limit], bound: node.bound, origin }
        @open.push(half, is_more_promising)
      }
    }
  }
}

// One exchange between the master and the scenarios, which may raise the region's bound or find a
// better plan.
fn Search.tighten(edit self, edit node: Node) -> Next {
  region = @master.region(node.limits)
  proposal = @master.propose(region) else {
    node.bound = @best.cost  // The region has no plan at all.
    return :close
  }

  node.stalled_rounds = if proposal.bound > node.bound { 0 } else { node.stalled_rounds + 1 }
  node.bound = max(node.bound, proposal.bound)
  if node.bound >= @best.cost { return :close }

  amounts = amounts_at(@problem, proposal.point)
  surprise = @master.learn(@season.cuts_at(amounts), proposal)
  (plan, cuts) = @season.price(round_to_pallets(@problem, amounts))
  _ = @master.learn(cuts, proposal)
  if plan.cost < @best.cost { @best = plan }
  if node.bound >= @best.cost { return :close }

  is_learning = surprise > least_useful_surprise * F64(@best.cost - node.bound)
  if is_learning and node.stalled_rounds < most_stalled_rounds { return :go_on }
  :split(region, proposal.point)
}

// A point's pallets, by supply and then by depot.
fn amounts_at(problem: Problem, point: [F64]) -> List<List<F64>> {
  List.filled_by(problem.supplies.size, supply => {
    copy point[slot_of(problem, supply, 0)..slot_of(problem, supply + 1, 0)]
  })
}

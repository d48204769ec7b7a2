// Benders decomposition inside branch and bound.
//
// Each round asks the master for stock, tries it on the scenarios and teaches the master their
// cuts. When cuts have little more to teach and the stock still has fractions, its region is split
// in two. The open regions always hold every plan that could beat the best one so far.
//
// Where that would take long, some rounds try the stock that a guide chooses instead (guide.stet).
part search_proof

import ./bounds { Bounds }
import ./branching { Branch, Brancher }
import ./certificate { Region, Row, meets }
import ./cuts { Cut }
import ./deadline { Deadline }
import ./guide { Guide }
import ./idle { has_no_idle_pallet }
import ./intake { outlay, spent_on_fractions }
import ./islands { find_islands }
import ./keeping { releases_nothing_useful }
import ./master { Limit, Master, are_kept, slot_of }
import ./problem { Problem }
import ./risk { Risk, Weighting, weights_of }
import ./rivals { Layout, Rival, cut_limits_loss, is_lower_bound, is_thrifty_with, price, spending }
import ./rounding { round_to_pallets }
import ./season { Plan, Season, are_true }
import ./stock { Stock }
import ./sums { Point }
import ./tidying { tidied }

// A region is split once new cuts explain less than this share of its gap.
const least_useful_surprise = 0.2

// Or once this many rounds in a row haven't raised its bound. So every search ends.
const most_stalled_rounds = 30

// An open region, none of whose plans costs less than `bound`.
type Node {
  limits: List<Limit>,
  shared_rows: List<Frozen<Row>> = [],
  bound: Int,
  depth: Size = 0,
  stalled_rounds: Int = 0,
  origin: Origin? = none,
}

fn Node.rows(self) -> List<Row> { @shared_rows.map(row => row.value) }

spec fn Node.covers(self, rival: Rival) -> Bool {
  are_kept(@limits, rival.point) and meets(rival.point, @rows()) and @bound <= rival.cost
}

spec fn Node.has_distinct_limits(self) -> Bool {
  every i, limit in @limits, j in 0..i { @limits[j].variable != limit.variable }
}

// Takes the master's bound if that's higher, and otherwise counts the round as stalled.
fn Node.raise_bound(edit self, bound: Int) {
  @stalled_rounds = if bound > @bound { 0 } else { @stalled_rounds + 1 }
  @bound = max(@bound, bound)
}

// Whether more cuts are still likely to do more good than a split.
fn Node.is_learning(self, surprise: F64, best_cost: Int) -> Bool {
  surprise > least_useful_surprise * F64(best_cost - @bound)
    and @stalled_rounds < most_stalled_rounds
}

// The split that made a region, and the bound before it.
type Origin { branch: Branch, bound: Int }

// What's left to do with a region after a round.
type Next = close | go_on | split(Region, point: List<F64>)

// If the point was in the region, it's still in an open one afterward.
spec fn Next.leaves_open(self, point: Point) -> Bool {
  match self {
    :close => false
    :go_on => true
    :split(region, _) => region.holds(point)
  }
}

fn is_more_promising(a: Node, b: Node) -> Bool { (a.bound, -a.depth) < (b.bound, -b.depth) }

pub type Search {
  pub readonly problem: read Problem,
  pub readonly risk: Risk,
  pub readonly unchanged: Plan,  // the stock on hand, as it stands
  pub readonly best: Plan,
  pub readonly rounds: Int = 0,
  season: Season,
  master: Master,
  brancher: Brancher,
  guide: Guide,
  open: Heap<Node>,
}
  claim @best.stock.has_limits_of(@problem)
  claim @best.adds_up(@problem, @risk) and @best.cannot_do_better(@problem)
  claim @unchanged.stock.has_limits_of(@problem) and @unchanged.stock.is_on_hand()
  claim @unchanged.adds_up(@problem, @risk) and @unchanged.cannot_do_better(@problem)

  // The plan never costs more than changing nothing.
  claim @unchanged.stock.spent == 0 and @best.cost <= @unchanged.cost

  claim identical(@season.problem, @problem) and @season.weighting.risk == @risk
  claim identical(@master.layout.problem, @problem)
    and identical(@master.layout.weighting, @season.weighting)
  claim is_heap(@open.items(), is_more_promising)

  // Whatever could beat the best plan is in an open region, and costs at least that region's bound.
  claim every rival: Rival {
    if @master.layout.has(rival) and rival.cost < @best.cost {
      any node in @open.items() { node.covers(rival) }
    }
  }

pub fn Search.new(problem: Problem, risk: Risk) -> Search {
  claim identical(result.problem, problem) and result.risk == risk

  weighting = Weighting(problem.scenarios, risk)
  season = Season(problem, weighting)
  (unchanged, _) = season.price(Stock.on_hand(problem))
  open = Heap.of([Node { limits: [], bound: 0 }], is_more_promising)
  brancher = Brancher(problem, find_islands(season.disasters, problem.airlift_cost))
  master = Master(problem, weighting)
  guide = Guide(problem, unchanged)
  Search { problem, risk, unchanged, best: unchanged, season, master, brancher, guide, open }
}

pub fn Search.bounds(self) -> Bounds {
  claim result.upper == @best.cost

  // No plan within the limits costs less than the lower bound.
  claim is_lower_bound(result.lower, @problem, @risk) by {
    @master.layout.rivals_are_enough(result.lower)
  }

  Bounds { lower: min(@open.peek()?.bound else @best.cost, @best.cost), upper: @best.cost }
}

// The rounds only weigh costs, so their best plan may hold pallets that no scenario would miss, or
// release ones that a scenario could use.
pub fn Search.tidy_plan(edit self) {
  claim identical(@problem, old @problem) and @risk == old @risk and @rounds == old @rounds
  claim @best.stock.adds_only_its_own_to(old @best.stock)
  claim every i, loss in @best.losses { loss <= (old @best.losses)[i] }
  claim if not @problem.has_stock_on_hand() { @best.losses == old @best.losses }
  claim has_no_idle_pallet(@best, @problem) and releases_nothing_useful(@best, @problem)

  @best = tidied(@season, @best)
}

// Works on the region with the lowest bound. If the deadline passes meanwhile, the round makes do
// with whatever the master has got to.
pub fn Search.run_round(edit self, deadline: Deadline = Deadline {}) {
  claim identical(@problem, old @problem) and @risk == old @risk and @best.cost <= old @best.cost

  var node: Node = copy (@open.peek() else return)
  @rounds += 1

  next = @tighten(edit node, deadline)
  @open.pop(is_more_promising)
  if next is not :go_on and node.origin is some(origin) {
    @brancher.record(origin.branch, min(node.bound, @best.cost) - origin.bound)
  }

  match next {
    :close => {}
    :go_on => @open.push(node, is_more_promising)
    :split(region, point) => {
      [down, up] = @brancher.split(region, node.rows(), point, @best.cost - node.bound)
        else panic("a region's only plan closes it")
      @open.push(node.half(down), is_more_promising)
      @open.push(node.half(up), is_more_promising)
    }
  }
}

fn Node.half(self, branch: Branch) -> Node {
  claim every rival: Rival {
    if @covers(rival) and branch.allows(rival.point) { result.covers(rival) }
  }

  // However deep the search goes, a region needs no more than one limit for each variable.
  claim if @has_distinct_limits() { result.has_distinct_limits() }

  var half = Node {
    ..self,
    depth: @depth + 1,
    stalled_rounds: 0,
    origin: Origin { branch, bound: @bound },
  }

  match branch.narrowing {
    :limit(limit) => {
      half.limits.retain(earlier => earlier.variable != limit.variable)
      half.limits.push(limit)
    }
    :row(row) => half.shared_rows.push(row)
  }

  half
}

// One exchange between the master and the scenarios, which may raise the region's bound or find a
// better plan.
fn Search.tighten(edit self, edit node: Node, deadline: Deadline) -> Next {
  claim identical(@open, old @open)
    and identical(@master.layout, old @master.layout)
    and @best.cost <= old @best.cost

  // The region stays open, with a true bound, while anything in it could beat the best plan.
  claim every rival: Rival {
    if @master.layout.has(rival) and (old node).covers(rival) and rival.cost < @best.cost {
      node.covers(rival) and result.leaves_open(rival.point)
    }
  }

  region = @master.region(node.limits)
  proposal = @master.propose(region, node.rows(), deadline) else {
    node.bound = @best.cost  // The region has no plan at all.
    return :close
  }

  node.raise_bound(proposal.bound)
  if node.bound >= @best.cost { return :close }

  bounds = Bounds { lower: node.bound, upper: @best.cost }
  if @guide.takes_round(@rounds, bounds) {
    @follow_guide(proposal.point, bounds, deadline)
    return :go_on
  }

  (plan, surprise) = @follow_master(proposal.point)
  @decide_next(node, region, proposal.point, plan.stock, surprise)
}

// What to do with a region once the master's point in it has been tried. The `priced` stock is that
// point in whole pallets.
fn Search.decide_next(
  self,
  node: Node,
  take region: Region,
  point: [F64],
  priced: Stock,
  surprise: F64,
) -> Next {
  proved require priced.has_limits_of(@problem)
  claim every other: Point {
    if node.bound < @best.cost and (old region).holds(other) and not priced.is_at(other) {
      result.leaves_open(other)
    }
  }

  if node.bound >= @best.cost { return :close }
  if node.is_learning(surprise, @best.cost) { return :go_on }
  if is_only_stock(priced, region, @problem) { :close } else { :split(region, point) }
}

// A plain round tries the master's point, first as it is and then in whole pallets. Returns the
// plan, and how much the point itself surprised the master.
fn Search.follow_master(edit self, proposed: [F64]) -> (Plan, F64) {
  claim identical(@open, old @open)
    and identical(@master.layout, old @master.layout)
    and @best.cost <= old @best.cost
  claim @has_priced(result.0.stock)

  trial = @try_fractions(proposed)
  surprise = @master.learn(trial.cuts, proposed)
  @guide.consider(proposed, trial.cost)

  (plan, _) = @try_rounded(proposed)
  @guide.consider_plan(plan)
  (plan, surprise)
}

// A guided round tries two stocks near the guide's center. They may be outside the region that the
// master's point is in, but a cut is true everywhere.
fn Search.follow_guide(edit self, proposed: [F64], bounds: Bounds, deadline: Deadline) {
  claim identical(@open, old @open)
    and identical(@master.layout, old @master.layout)
    and @best.cost <= old @best.cost

  slots = @guide.step_toward(proposed)
  trial = @try_fractions(slots)
  surprise = @master.learn_from_other_stock(trial.cuts, trial.losses, proposed)
  @guide.record_step(slots, trial.cost, surprise, bounds)

  nearby = @master.propose_near(@guide.center, @guide.radius, deadline)
  (plan, nearby_surprise) = @try_rounded(nearby)
  @guide.record_nearby(plan, nearby_surprise)
}

// What the scenarios say of a stock in fractions. The cuts are exact. The losses and the cost are
// only estimates, which no bound relies on.
type Trial { cuts: List<Cut>, losses: List<Int>, cost: F64 }

// The point's slots come first.
fn Search.try_fractions(self, point: [F64]) -> Trial {
  claim are_true(result.cuts, @problem)

  amounts = amounts_at(@problem, point)
  cuts = @season.cuts_at(amounts)
  losses = cuts.map(cut => cut.loss_at(point).round().to_int() else panic("a loss fits in an Int"))
  cost = spent_on_fractions(@problem, amounts) + F64(@season.weighting.blend(losses))
  Trial { cuts, losses, cost }
}

// Prices one of the master's points in whole pallets, and keeps the plan if it's the best so far.
// Returns the plan, and how much it surprised the master.
fn Search.try_rounded(edit self, point: [F64]) -> (Plan, F64) {
  claim identical(@open, old @open)
    and identical(@master.layout, old @master.layout)
    and @best.cost <= old @best.cost
  claim @has_priced(result.0.stock)

  (plan, cuts) = @season.price(round_to_pallets(@problem, amounts_at(@problem, point)))
  surprise = @master.learn(cuts, point)
  proof none_beats_its_stock(@master.layout, plan, cuts)
  if plan.cost < @best.cost { @best = plan }
  (plan, surprise)
}

// The stock is within the limits, and nothing with that stock could beat the best plan.
spec fn Search.has_priced(self, stock: Stock) -> Bool {
  stock.has_limits_of(@problem) and every rival: Rival {
    if @master.layout.has(rival) and stock.is_at(rival.point) { @best.cost <= rival.cost }
  }
}

// Whether the region leaves no choice in any slot but what this stock holds.
fn is_only_stock(stock: Stock, region: Region, problem: Problem) -> Bool {
  proved require stock.has_limits_of(problem)
  claim every point: Point {
    if result and region.holds(point) { stock.is_at(point) }
  }

  every supply in 0..problem.supplies.size, depot in 0..problem.depots.size {
    slot = slot_of(problem, supply, depot)
    region.low[slot] == stock.pallets[depot][supply] == region.high[slot]
  }
}

// A point's pallets, by supply and then by depot.
fn amounts_at(problem: Problem, point: [F64]) -> List<List<F64>> {
  List.filled_by(problem.supplies.size, supply => {
    copy point[slot_of(problem, supply, 0)..slot_of(problem, supply + 1, 0)]
  })
}

// Steadies the search while the best stock in fractions of a pallet is still in doubt.
//
// The master proposes whatever its cuts haven't ruled out. With many slots, that swings from one
// far corner to another, and cuts from there say little about any good plan. So the guide keeps a
// center, which is the cheapest stock that has been tried, and a guided round tries two near it:
// - one that's part of the way to the master's proposal, whose cuts raise the lower bound
// - the master's best within a radius, which is the likeliest to be cheaper
//
// These are known as in-out separation and a trust region. They only choose what's tried, so no
// bound relies on them. Slots go by supply and then by depot.
import ./bounds { Bounds }
import ./problem { Problem }
import ./season { Plan }

// Plain rounds come first, until they've tried this many slots in scenarios. That takes a moment,
// and is enough for most small problems.
const plain_work = 100_000

// Once the center is within this share of the gap from the lower bound, the rest is down to whole
// pallets, and only splits can close it.
const least_doubt = 0.2

// A round is futile unless the doubt is below this share of what it was at the last round that
// wasn't. The guide retires after so many futile rounds in a row.
const futile_share = 0.99
const most_futile_rounds = 30

// A step is timid if its cuts surprise the master by less than this share of the doubt.
const least_bold_surprise = 0.1

// The step and the radius grow quickly when they could be bolder, and otherwise shrink slowly.
const growth = 1.5
const shrinkage = 0.8
const least_step = 0.05

pub type Guide {
  pub readonly center: List<F64>,  // by slot
  pub readonly radius: F64,        // in pallets
  pub readonly plain_rounds: Int,
  cost: F64,        // the center's, in cents
  step: F64 = 0.3,  // how much of the way to a proposal is gone
  doubt_to_beat: F64 = F64.infinity(),
  futile_rounds: Int = 0,
}

// The radius starts at a quarter of a slot's share in the greatest need.
pub fn Guide.new(problem: Problem, start: Plan) -> Guide {
  center = slots_of(start)
  needs = problem.scenarios.map(scenario => scenario.needs.sum(by_town => by_town.sum()))
  radius = max(F64(needs.max() else 0) / F64(4 * center.size), 1.0)
  plain_rounds = max(plain_work / (center.size * problem.scenarios.size), 1)
  Guide { center, radius, plain_rounds, cost: F64(start.cost) }
}

fn slots_of(plan: Plan) -> List<F64> {
  plan.stock.by_supply().flat_map(held => held.map(count => F64(count)))
}

// How much cheaper than the center the best stock in fractions might be.
fn Guide.doubt(self, bounds: Bounds) -> F64 { @cost - F64(bounds.lower) }

// Whether this round is to be guided. Only so many can be, so every search ends.
pub fn Guide.takes_round(edit self, round: Int, bounds: Bounds) -> Bool {
  if round <= @plain_rounds { return false }

  doubt = @doubt(bounds)
  if doubt <= least_doubt * F64(bounds.upper - bounds.lower) { return false }
  if @futile_rounds >= most_futile_rounds { return false }
  if doubt < @doubt_to_beat {
    @doubt_to_beat = futile_share * doubt
    @futile_rounds = 0
  } else {
    @futile_rounds += 1
  }

  true
}

// The slots that are one step from the center toward one of the master's points.
pub fn Guide.step_toward(self, point: [F64]) -> List<F64> {
  List.filled_by(@center.size, slot => @center[slot] + @step * (point[slot] - @center[slot]))
}

// Moves the center to a stock that has been tried, if that's cheaper. The point's slots come first.
pub fn Guide.consider(edit self, point: [F64], cost: F64) {
  if cost >= @cost { return }
  @center = copy point[..@center.size]
  @cost = cost
}

pub fn Guide.consider_plan(edit self, plan: Plan) { @consider(slots_of(plan), F64(plan.cost)) }

// A step could be longer if it led somewhere cheaper, or if its cuts hardly surprised the master.
pub fn Guide.record_step(edit self, slots: [F64], cost: F64, surprise: F64, bounds: Bounds) {
  is_timid = cost < @cost or surprise < least_bold_surprise * @doubt(bounds)
  @step = (@step * if is_timid { growth } else { shrinkage }).clamp(least_step, 1.0)
  @consider(slots, cost)
}

// The radius could be wider if its plan saved more than half of what the master hoped, and is too
// wide if the plan saved nothing.
pub fn Guide.record_nearby(edit self, plan: Plan, surprise: F64) {
  saving = @cost - F64(plan.cost)
  if saving > surprise { @radius *= growth }
  if saving < 0.0 { @radius = max(@radius * shrinkage, 1.0) }
  @consider_plan(plan)
}

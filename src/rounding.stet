// Rounds the master's fractions to whole pallets.
import ./problem { Problem }
import ./stock { Stock }

// An amount that's this close to a whole number is taken to be one.
pub const noise = 1e-6

// Rounds each amount down, and then rounds up those that were closest to another pallet, while
// they fit and their supply is below its own rounded total. Amounts go by supply and then by depot.
pub fn round_to_pallets(problem: Problem, amounts: [List<F64>]) -> Stock {
  claim result.has_limits_of(problem)

  var stock = Stock.empty(problem)
  var missing = amounts.map(by_depot => by_depot.sum().round())
  var remainders = List<(F64, Size, Size)>()
  for supply, by_depot in amounts {
    for depot, amount in by_depot {
      pallets = (amount + noise).floor().to_int() else panic("an amount fits in its depot")
      if stock.add(depot, supply, pallets) { missing[supply] -= F64(pallets) }
      if amount - F64(pallets) > noise { remainders.push((amount - F64(pallets), supply, depot)) }
    }
  }

  remainders.sort_by(((remainder, _, _)) => -remainder)
  for (_, supply, depot) in remainders {
    if missing[supply] > 0.0 and stock.add(depot, supply, 1) { missing[supply] -= 1.0 }
  }

  stock
}

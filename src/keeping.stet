// Keeps pallets that the search would release, where they lower a loss or save bringing in another.
//
// Keeping one can make another idle, which frees room or a pallet somewhere else, so this goes on
// until nothing changes. It ends because each change lowers the losses, or else leaves them alone
// and lowers the number of pallets that are bought or moved.
import parallel
import ./disaster { Disaster }
import ./idle
import ./intake { Intake, free_to_keep }
import ./stock { Stock }

// If the stock has no idle pallet, nor does the result. It spends and loses no more.
pub fn keep_useful_pallets(disasters: [Disaster], start: Stock) -> Stock {
  claim result.adds_only_its_own_to(start) and result.spent <= start.spent

  var stock = copy start, earlier = List<List<List<Int>>>()
  loop {
    before = stock.by_supply()
    for supply in 0..before.size { keep_more(edit stock, supply, disasters) }
    if stock.by_supply() == before { return stock }

    earlier.push(before)
    for held in reverse earlier { repeat_changes_since(held, edit stock, disasters) }
  }
}

// Offers each depot all of its own pallets of one supply that it has room for.
fn keep_more(edit stock: Stock, index: Size, disasters: [Disaster]) {
  claim stock.adds_only_its_own_to(old stock) and stock.spent <= old stock.spent

  supply = stock.supplies[index]
  held = stock.by_supply()[index]
  offered = List.filled_by(held.size, depot => {
    max(held[depot], min(supply.on_hand[depot], held[depot] + stock.room(depot)))
  })

  if offered == held { return }
  wanted = needed(disasters, stock, index, offered)
  var trial = stock.by_supply()
  trial[index] = wanted
  if improve(edit stock, trial, disasters) { return }

  // That can take pallets that other depots were to get. The depots can still have those that would
  // be released, in turn. Each trial hands out all that there are, since it takes long to judge.
  trial = stock.by_supply()
  for depot, count in wanted {
    if count <= trial[index][depot] { continue }
    if free_to_keep(supply, stock.move_cost, trial[index], depot) == 0 {
      _ = improve(edit stock, trial, disasters)
      trial = stock.by_supply()
    }

    free = free_to_keep(supply, stock.move_cost, trial[index], depot)
    trial[index][depot] += min(max(count - trial[index][depot], 0), free)
  }

  _ = improve(edit stock, trial, disasters)
}

// With little room or few pallets to release, the same small change may come round a billion times.
// So this makes it again in leaps, for as long as it helps.
fn repeat_changes_since(before: [List<Int>], edit stock: Stock, disasters: [Disaster]) {
  claim stock.adds_only_its_own_to(old stock) and stock.spent <= old stock.spent

  after = stock.by_supply()
  var times = 1
  while times > 0 {
    var trial = stock.by_supply()
    for supply, held in after {
      for depot, count in held {
        trial[supply][depot] += times * (count - before[supply][depot])
      }
    }

    times = if improve(edit stock, trial, disasters) { times * 2 } else { times / 2 }
  }
}

// Changes to the trial's pallets, less any that are idle, if that's better in some way and worse in
// none. They go by supply and then by depot.
fn improve(edit stock: Stock, trial: [List<Int>], disasters: [Disaster]) -> Bool {
  claim stock.adds_only_its_own_to(old stock) and stock.spent <= old stock.spent

  var changed = with_pallets(stock, trial) else return false
  if changed.spent > stock.spent { return false }

  var loses_less = false
  for supply, held in stock.by_supply() {
    if trial[supply] == held { continue }
    savings = parallel.map(disasters, disaster => {
      disaster.share_out(supply, held).loss() - disaster.share_out(supply, trial[supply]).loss()
    })

    if savings.any(saving => saving < 0) { return false }
    if savings.any(saving => saving > 0) { loses_less = true }
    for depot, count in needed(disasters, stock, supply, trial[supply]) {
      changed.remove(depot, supply, trial[supply][depot] - count)
    }
  }

  if not loses_less and brought_in(changed) >= brought_in(stock) { return false }
  stock = changed
  true
}

// The stock with these pallets, if they're within its limits and all that's added is on hand.
fn with_pallets(stock: Stock, trial: [List<Int>]) -> Stock? {
  claim if result is some(changed) { changed.adds_only_its_own_to(stock) }

  var changed = copy stock
  for supply, held in trial {
    invariant changed.adds_only_its_own_to(stock)

    for depot, count in held {
      had = stock.pallets[depot][supply]
      if count < 0 { return none }
      if count < had { changed.remove(depot, supply, had - count) }
    }
  }

  for supply, held in trial {
    for depot, count in held {
      more = count - changed.pallets[depot][supply]
      if more == 0 { continue }
      if count > stock.supplies[supply].on_hand[depot] { return none }
      if not changed.add(depot, supply, more) { return none }
    }
  }

  changed
}

// One supply's pallets, less those that are idle.
fn needed(disasters: [Disaster], stock: Stock, supply: Size, held: [Int]) -> List<Int> {
  idle.find_needs(disasters, supply, held, stock.supplies[supply].on_hand).map(need => need.pallets)
}

// How many pallets are bought or moved.
fn brought_in(stock: Stock) -> Int {
  var total = 0
  for supply, held in stock.by_supply() {
    Intake { moved, bought } = Intake(stock.supplies[supply], stock.move_cost, held)
    total += moved + bought
  }

  total
}

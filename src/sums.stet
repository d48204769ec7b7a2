// Terms and lemmas for the sums in claims.

// An item of a list, or 0 beyond its ends.
pub spec fn at(items: [Int], index: Int) -> Int { items.get(index) else 0 }

// The greatest of the items and 0.
pub spec fn greatest(items: [Int]) -> Int {
  claim result >= 0 and every item in items { item <= result }
  claim result == 0 or any item in items { item == result }

  last = items.last() else return 0
  max(greatest(items[..items.size - 1]), last)
}

// A value for each of the master's variables. The slots come first.
pub spec data Point { values: List<Int> }

// The sum of the first `count` products.
pub spec fn dot(a: [Int], b: [Int], count: Int) -> Int {
  if count <= 0 { return 0 }
  dot(a, b, count - 1) + at(a, count - 1) * at(b, count - 1)
}

// One supply's pallets, by depot.
pub spec fn Point.held(self, supply: Int, depot_count: Int) -> [Int] {
  opaque

  claim result.size == max(depot_count, 0)
  claim every depot, count in result { count == at(@values, supply * depot_count + depot) }

  range_list(0, depot_count).map(depot => at(@values, supply * depot_count + depot))
}

// Its slots hold this stock, which goes by supply and then by depot.
pub spec fn Point.stores(self, stock: [List<Int>]) -> Bool {
  every supply, held in stock { @held(supply, held.size) == held }
}

// A point that starts with one supply's pallets after another's stores that stock.
pub proof fn stores_in_order(point: Point, stock: [List<Int>], depot_count: Int) {
  require every held in stock { held.size == depot_count }
  require stock.flat_map(held => held).is_prefix_of(point.values)
  claim stock.flat_map(held => held).size == stock.size * depot_count
  claim point.stores(stock)

  if stock.size > 0 {
    last = stock.size - 1
    stores_in_order(point, stock[..last], depot_count)
  }
}

// Adds one more supply's coefficients to a dot product.
pub proof fn dot_of_next_supply(
  earlier: [Int],
  next: [Int],
  point: Point,
  supply: Int,
  count: Int,
) {
  require earlier.size == supply * next.size, 0 <= count <= next.size
  claim dot(earlier + next, point.values, earlier.size + count)
    == dot(earlier, point.values, earlier.size) + dot(next, point.held(supply, next.size), count)

  if count > 0 { dot_of_next_supply(earlier, next, point, supply, count - 1) }
}

pub proof fn dot_with_zeros(a: [Int], b: [Int], count: Int) {
  require every i in 0..count { at(a, i) == 0 }
  claim dot(a, b, count) == 0

  if count > 0 { dot_with_zeros(a, b, count - 1) }
}

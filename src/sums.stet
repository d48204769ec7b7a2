// Terms and lemmas for the sums in claims.

// An item of a list, or 0 beyond its ends.
pub spec fn at(items: [Int], index: Int) -> Int { items.get(index) else 0 }

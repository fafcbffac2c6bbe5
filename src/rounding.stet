// Rounding to whole packages, and sharing out what that leaves over.
import ./food { PackageGrams }

// Half a package rounds up. Nobody is asked to bring a package back.
fn nearest_packages(grams: Int, package_grams: PackageGrams) -> Int {
  claim result >= 0
  claim 2 * (grams - result * package_grams) < package_grams
  claim result == 0 or 2 * (result * package_grams - grams) <= package_grams

  if grams <= 0 { 0 } else { (2 * grams + package_grams) / (2 * package_grams) }
}

// Returns how many packages each household gets, for the grams of one food that it's owed. That is
// the nearest number, unless those add up to more than the stock. Then households give back one
// each, starting with those that rounding favored most, and on a tie with the last.
pub fn to_packages(owed: [Int], package_grams: PackageGrams, in_stock: Size) -> List<Int> {
  claim result.size == owed.size
  claim result.sum() <= in_stock
  claim every i in 0..owed.size { result[i] >= 0 }

  // Nobody gets over half a package more than they are owed.
  claim every i in 0..owed.size {
    result[i] == 0 or 2 * (result[i] * package_grams - owed[i]) <= package_grams
  }

  // Nobody is left half a package short while there is one on the shelf.
  claim result.sum() == in_stock
    or every i in 0..owed.size { 2 * (owed[i] - result[i] * package_grams) < package_grams }

  nearest = owed.map(grams => nearest_packages(grams, package_grams))
  if nearest.sum() <= in_stock { return nearest }

  var order = List.filled_by(owed.size, i => i)
  order.sort_by(i => (owed[i] - nearest[i] * package_grams, -i))
  take_back(nearest, order, nearest.sum() - in_stock)
}

// Takes `count` packages away, one from each household that has any, going round in `order`.
fn take_back(packages: [Int], order: [Int], count: Int) -> List<Int> {
  proved require count >= 0 and every each in packages { each >= 0 }
  claim result.size == packages.size and result.sum() == packages.sum() - count
  claim every i in 0..packages.size { 0 <= result[i] <= packages[i] }

  var kept = copy packages, left = count, turn = 0
  while left > 0 {
    invariant kept.sum() - left == packages.sum() - count

    household = order[turn % order.size]
    if kept[household] > 0 {
      kept[household] -= 1
      left -= 1
    }

    turn += 1
  }

  kept
}

// Splits `grams`, which may be negative, among `people`, as evenly as whole grams allow.
pub fn split_evenly(grams: Int, people: Int) -> List<Int> {
  require people >= 1
  claim result.size == people and result.sum() == grams
  claim every a in result {
    every b in result { a - b <= 1 }
  }

  (each, extra) = (grams.floor_div(people), grams.floor_mod(people))
  var parts = List<Int>()
  for at in 0..people {
    invariant parts.size == at and parts.sum() == at * each + min(at, extra)

    parts.push(if at < extra { each + 1 } else { each })
  }

  parts
}

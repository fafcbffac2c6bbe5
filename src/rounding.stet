// Rounding to whole packages, and sharing out what that leaves over.
import ./food { PackageGrams }
import ./proportion

// Half a package rounds up. Nobody is asked to bring a package back.
fn nearest_packages(grams: Int, package_grams: PackageGrams) -> Int {
  claim result >= 0
  claim 2 * (grams - result * package_grams) < package_grams
  claim result == 0 or 2 * (result * package_grams - grams) <= package_grams

  if grams <= 0 { 0 } else { (2 * grams + package_grams) / (2 * package_grams) }
}

// How far `packages` is below the nearest number.
spec fn given_back(grams: Int, package_grams: PackageGrams, packages: Int) -> Int {
  (2 * max(grams, 0) + package_grams) / (2 * package_grams) - packages
}

// What is owed to the households that round to a package or more.
pub spec fn packed_in(owed: [Int], package_grams: PackageGrams) -> Int {
  owed.sum(grams => if 2 * grams >= package_grams { grams } else { 0 })
}

// Returns how many packages each household gets, for the grams of one food that it's owed. That is
// the nearest number, unless those add up to more than the stock. Then households give back one
// each, starting with those that rounding favored most, and on a tie with the last.
pub fn to_packages(owed: [Int], package_grams: PackageGrams, stock_packages: Size) -> List<Int> {
  claim result.size == owed.size
  claim result.sum() <= stock_packages
  claim every i in 0..owed.size { result[i] >= 0 }

  // Nobody gets over half a package more than they are owed.
  claim every i in 0..owed.size {
    result[i] == 0 or 2 * (result[i] * package_grams - owed[i]) <= package_grams
  }

  // Nobody is left half a package short while there is one on the shelf.
  claim result.sum() == stock_packages
    or every i in 0..owed.size { 2 * (owed[i] - result[i] * package_grams) < package_grams }

  // If the stock holds what is to be packed, only packages that rounding added are given back.
  claim if packed_in(owed, package_grams) <= stock_packages * package_grams {
    every i in 0..owed.size { owed[i] - result[i] * package_grams < package_grams }
  }

  // What has to be given back is shared. While a household still has a package, no other gives back
  // two more than it does, or is left over a package shorter than it is.
  claim every i in 0..owed.size {
    every j in 0..owed.size {
      if result[i] > 0 {
        given_back(owed[j], package_grams, result[j])
          <= given_back(owed[i], package_grams, result[i]) + 1
      }
    }
  }

  claim every i in 0..owed.size {
    every j in 0..owed.size {
      if result[i] > 0 {
        owed[j] - result[j] * package_grams <= owed[i] - result[i] * package_grams + package_grams
      }
    }
  }

  nearest = owed.map(grams => nearest_packages(grams, package_grams))
  if nearest.sum() <= stock_packages { return nearest }

  var order = List.filled_by(owed.size, i => i)
  order.sort_by(i => (owed[i] - nearest[i] * package_grams, -i))
  kept = take_back(nearest, order, nearest.sum() - stock_packages)
  prove every a, i in order {
    every b, j in order {
      if kept[i] > 0 {
        owed[j] - kept[j] * package_grams <= owed[i] - kept[i] * package_grams + package_grams
      }
    }
  } by {
    spec extra = if b < a { 1 } else { 0 }
    weighs_no_more(nearest[j] - kept[j], nearest[i] - kept[i] + extra, package_grams)
  }

  // If anyone were a whole package short, nobody would have more than they are owed.
  prove every j in 0..owed.size {
    if owed[j] - kept[j] * package_grams >= package_grams {
      packed_in(owed, package_grams) > stock_packages * package_grams
    }
  } by {
    packed_is_more(owed, kept, package_grams, j)
  }

  kept
}

proof fn packed_is_more(owed: [Int], kept: [Int], package_grams: PackageGrams, short: Int) {
  require kept.size == owed.size
  require every i in 0..owed.size {
    kept[i] == 0 or (kept[i] > 0 and kept[i] * package_grams <= owed[i])
  }

  claim packed_in(owed, package_grams)
    >= kept.sum() * package_grams
      + if 0 <= short < owed.size and owed[short] - kept[short] * package_grams >= package_grams {
        1
      } else {
        0
      }

  if not owed.is_empty() {
    last = owed.size - 1
    packed_is_more(owed[..last], kept[..last], package_grams, short)
  }
}

proof fn weighs_no_more(fewer: Int, more: Int, package_grams: PackageGrams) {
  require fewer <= more
  claim fewer * package_grams <= more * package_grams
}

// Takes `count` packages away, one from each household that has any, going round in `order`.
fn take_back(packages: [Int], order: [Int], count: Int) -> List<Int> {
  proved require count >= 0 and every each in packages { each >= 0 }
  proved require every household in order { 0 <= household < packages.size }
  proved require every b in 0..order.size {
    every a in 0..b { order[a] != order[b] }
  }

  claim result.size == packages.size and result.sum() == packages.sum() - count
  claim every i in 0..packages.size { 0 <= result[i] <= packages[i] }

  // A household that has any left has given as many as each one after it, and at most one fewer
  // than each one before it.
  claim every a, keeper in order {
    every b, other in order {
      if result[keeper] > 0 {
        packages[other] - result[other]
          <= packages[keeper] - result[keeper] + if b < a { 1 } else { 0 }
      }
    }
  }

  rounds = whole_rounds(packages, count)
  var kept = packages.map(each => each - min(each, rounds))
  var left = count - packages.sum(each => min(each, rounds)), turn = 0
  while left > 0 {
    invariant kept.sum() - left == packages.sum() - count
    invariant every at, each in order {
      kept[each] == max(packages[each] - rounds - if at < turn { 1 } else { 0 }, 0)
    }

    household = order[turn]
    if kept[household] > 0 {
      kept[household] -= 1
      left -= 1
    }

    turn += 1
  }

  kept
}

// How many rounds can be finished without taking over `count` packages. It's found by bisection,
// since a carry can be worth very many once a food's packages get smaller.
fn whole_rounds(packages: [Int], count: Int) -> Int {
  proved require count >= 0
  claim result >= 0 and packages.sum(each => min(each, result)) <= count

  var low = 0, high = count
  while low < high {
    middle = high - (high - low) / 2
    if packages.sum(each => min(each, middle)) <= count { low = middle } else { high = middle - 1 }
  }

  low
}

// Splits `grams`, which may be negative, among `people`, as evenly as whole grams allow.
pub fn split_evenly(grams: Int, people: Int) -> List<Int> {
  require people >= 1
  claim result.size == people and result.sum() == grams
  claim every a in result {
    every b in result { a - b <= 1 }
  }

  (each, extra) = (grams.floor_div(people), grams.floor_mod(people))
  var parts = List<Int>()
  for at in 0..people {
    invariant parts.size == at and parts.sum() == at * each + min(at, extra)

    parts.push(if at < extra { each + 1 } else { each })
  }

  parts
}

// Splits a shortfall among people in proportion to their `rations`, rounded down. The spare grams
// go one each to the first of those who have a ration.
pub fn split_by_ration(grams: Size, rations: [Int]) -> List<Int> {
  require rations.all(ration => ration >= 0) and 1 <= grams <= rations.sum()
  claim result.size == rations.size and result.sum() == grams
  claim every i in 0..rations.size {
    (result[i] - 1) * rations.sum() <= rations[i] * grams < (result[i] + 1) * rations.sum()
  }

  // Nobody is short of more than their own ration.
  claim every i in 0..rations.size { 0 <= result[i] <= rations[i] }

  var parts = proportion.in_proportion(rations, grams)
  var spare = grams - parts.sum()
  spec rounded = parts
  proof spare_grams_have_takers(rations, parts, grams, rations.sum())
  for at, ration in rations {
    invariant parts.sum() + spare == grams and 0 <= spare <= rations[at..].count(each => each > 0)
    invariant spare <= grams - rounded.sum()
    invariant every i in at..rations.size { parts[i] == rounded[i] }
    invariant every i in 0..at { rounded[i] <= parts[i] <= min(rounded[i] + 1, rations[i]) }

    if spare > 0 and ration > 0 {
      parts[at] += 1
      spare -= 1
    }
  }

  parts
}

// Rounding down loses under a gram for each person who has a ration, and nothing for the others.
proof fn spare_grams_have_takers(rations: [Int], parts: [Int], grams: Int, total: Int) {
  require parts.size == rations.size and total >= 1 and rations.all(ration => ration >= 0)
  require every i in 0..rations.size { rations[i] * grams < (parts[i] + 1) * total }
  claim rations.sum() * grams <= (parts.sum() + rations.count(each => each > 0)) * total

  if not rations.is_empty() {
    last = rations.size - 1
    spare_grams_have_takers(rations[..last], parts[..last], grams, total)
  }
}

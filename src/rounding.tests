expect to_packages([499, 500, 1499, 2500, 0, -700], 1000, 99) == [0, 1, 1, 3, 0, 0]
expect to_packages([], 1000, 0) == []

test "when rounding up needs more than the stock, those nearest to rounding down give way" {
  expect to_packages([1600, 1900, 1500], 1000, 5) == [2, 2, 1]
  expect to_packages([1500, 1500], 1000, 3) == [2, 1]
  expect to_packages([3000, 3000, 0], 1000, 2) == [1, 1, 0]
}

test "a deep shortfall goes round every household, and passes over those that have run out" {
  expect to_packages([5000, 5000, 5000], 1000, 9) == [3, 3, 3]
  expect to_packages([1000, 6000, 9000], 1000, 8) == [0, 3, 5]
}

test "a carry from a pallet doesn't stall a large camp once the food comes by the gram" {
  owed = List.filled(100_000, 0) + [490_000]
  expect to_packages(owed, 1, 7) == List.filled(100_000, 0) + [7]
}

type Owed = Int where -10 <= it <= 60

test "nobody is over a package shorter than a household that gets one" (
  owed: List<Owed>,
  in_stock: u8,
) {
  packages = to_packages(owed, 10, in_stock % 20)
  short = List.filled_by(owed.size, i => owed[i] - packages[i] * 10)
  for i, count in packages {
    if count > 0 { expect short.all(other => other <= short[i] + 10) }
  }
}

// The rule as NOTES.md gives it, a package of 10 g at a time.
fn give_back_one_by_one(owed: [Int], in_stock: Int) -> List<Int> {
  var packages = owed.map(grams => (max(grams, 0) + 5) / 10)
  last_first = List.filled_by(owed.size, i => owed.size - 1 - i)
  favored_first = last_first.sorted_by(i => owed[i] - packages[i] * 10)
  while packages.sum() > in_stock {
    for i in favored_first {
      if packages[i] > 0 and packages.sum() > in_stock { packages[i] -= 1 }
    }
  }

  packages
}

test "packages are given back in turn" (owed: List<Owed>, in_stock: u8) {
  expect to_packages(owed, 10, in_stock % 20) == give_back_one_by_one(owed, in_stock % 20)
}

test "a shortfall of any depth is settled in time, and as a shallow one is" (
  owed: List<Owed>,
  in_stock: u8,
  depth: u32,
) {
  // Each is owed more than the stock, so owing them all more only adds whole rounds.
  shallow = owed.map(grams => grams + 300)
  deep = shallow.map(grams => grams + 10_000 * Int(depth))
  expect to_packages(deep, 10, in_stock % 20) == give_back_one_by_one(shallow, in_stock % 20)
}

expect split_evenly(500, 3) == [167, 167, 166]
expect split_evenly(-500, 3) == [-166, -167, -167]

expect split_by_ration(11_500, [12_000, 12_000, 7500]) == [4381, 4381, 2738]
expect split_by_ration(2, [0, 5, 0, 5, 5]) == [0, 1, 0, 1, 0]
expect split_by_ration(7, [1, 0, 6]) == [1, 0, 6]

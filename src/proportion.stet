// The arithmetic of sharing grams in proportion to rations.

// What a ration of `grams` gets of those `supplied` toward `group_grams`, rounded down.
pub spec fn part_of(grams: Int, supplied: Int, group_grams: Int) -> Int {
  if group_grams > 0 { (grams * supplied).floor_div(group_grams) } else { 0 }
}

// Shares `supplied` grams among the households of one group, in proportion to their `rations`.
pub fn in_proportion(rations: [Int], supplied: Size) -> List<Int> {
  require rations.all(ration => ration >= 0) and rations.sum() >= 1
  claim result.size == rations.size

  // Each gets the same fraction of its ration, which is supplied / rations.sum(), to the gram.
  claim every i in 0..rations.size {
    result[i] * rations.sum() <= rations[i] * supplied < (result[i] + 1) * rations.sum()
  }

  // No food is made up, and under a gram for each household goes unshared.
  claim supplied - rations.size < result.sum() <= supplied

  total = rations.sum()
  var shares = List<Int>()
  for at, ration in rations {
    invariant shares.size == at
    invariant every i in 0..at {
      shares[i] * total <= rations[i] * supplied < (shares[i] + 1) * total
    }

    invariant shares.sum() * total
      <= rations[..at].sum() * supplied
      <= shares.sum() * total + at * (total - 1)

    shares.push(ration.mul_div(supplied, total, :floor) else panic("a share is at most the supply"))
  }

  shares
}

// The fewest grams that give each household the same part as `supplied` does.
pub fn least_for_same_parts(rations: [Int], supplied: Size) -> Int {
  require rations.all(ration => ration >= 0) and rations.sum() >= 1
  claim 0 <= result <= supplied
  claim every ration in rations {
    part_of(ration, result, rations.sum()) == part_of(ration, supplied, rations.sum())
  }

  (total, parts) = (rations.sum(), in_proportion(rations, supplied))
  var least = 0
  for at, part in parts {
    invariant 0 <= least <= supplied
    invariant every i in 0..at { parts[i] * total <= rations[i] * least }

    if part == 0 { continue }
    enough = part.mul_div(total, rations[at], :ceiling) else panic("that is at most the supply")
    least = max(least, enough)
  }

  least
}

// A household's shortfall, when `unmet` grams of its group's ration are missing.
pub fn short_grams(ration: Int, unmet: Int, group_ration: Int) -> Int {
  require ration >= 0 and 0 < unmet <= group_ration
  claim (result - 1) * group_ration < ration * unmet <= result * group_ration

  // With its part of what was met, it's the whole ration.
  claim (ration * (group_ration - unmet)).floor_div(group_ration) + result == ration

  ration.mul_div(unmet, group_ration, :ceiling) else panic("a shortfall is at most the ration")
}

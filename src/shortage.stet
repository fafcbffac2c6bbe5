// Sharing out the stock, in grams, before anything is rounded to packages.
import json { Json }
import ./scale { Amounts }

// What a priority group gets of a food, beside what its rations add up to. Their ratio is the
// proportion that each of its households gets.
pub data Supply is Json { food: Text, ration_grams: Int, supplied_grams: Int }

// Serves one priority group, and leaves in `stock` what the later groups may have. `rations` and
// `carry` are the totals of its households.
pub fn supply_group(rations: Amounts, carry: Amounts, edit stock: Amounts) -> List<Supply> {
  var supplies = List<Supply>()
  for food in stock.keys() {
    // What rounding owes the group is set aside first, and what it has had in advance counts
    // toward its rations. So rounding alone never causes a cut.
    var available = max(stock[food] - (carry.get(food) else 0), 0)
    if rations.get(food) is some(ration_grams) {
      supplied_grams = min(ration_grams, available)
      available -= supplied_grams
      supplies.push(Supply { food, ration_grams, supplied_grams })
    }

    // One group's advance isn't in the warehouse, so it's no use to the next.
    stock[food] = min(stock[food], available)
  }

  supplies
}

// Shares `supplied` grams among the households of one group, in proportion to their `rations`.
pub fn in_proportion(rations: [Int], supplied: Size) -> List<Int> {
  require rations.all(ration => ration >= 0) and rations.sum() >= 1
  claim result.size == rations.size

  // Each gets the same fraction of its ration, which is supplied / rations.sum(), to the gram.
  claim every i in 0..rations.size {
    result[i] * rations.sum() <= rations[i] * supplied < (result[i] + 1) * rations.sum()
  }

  // No food is made up, and under a gram for each household goes unshared.
  claim supplied - rations.size < result.sum() <= supplied

  total = rations.sum()
  var shares = List<Int>()
  for at, ration in rations {
    invariant shares.size == at
    invariant every i in 0..at {
      shares[i] * total <= rations[i] * supplied < (shares[i] + 1) * total
    }

    invariant shares.sum() * total
      <= rations[..at].sum() * supplied
      <= shares.sum() * total + at * (total - 1)

    shares.push(ration.mul_div(supplied, total, :floor) else panic("a share is at most the supply"))
  }

  shares
}

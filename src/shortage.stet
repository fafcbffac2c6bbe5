// Sharing out the stock, in grams, before anything is rounded to packages.
import json { Json }
import ./food { Food, GramsPerKilo }
import ./scale { Amounts }

// What a priority group gets of `food`, toward a ration that adds up to `ration_grams`. The ratio
// of the two is the same for each of its households.
pub data Supply is Json {
  food: Text,
  in_place_of: Text? = none,  // the ration's food, if this is a substitute
  ration_grams: Int,
  supplied_grams: Int,
}

// The food whose ration this goes toward.
pub spec fn Supply.ration_food(self) -> Text { @in_place_of else @food }

// The part of this that goes to a household whose ration is `grams`.
pub spec fn Supply.part_for(self, grams: Int) -> Int {
  if @ration_grams > 0 { (grams * @supplied_grams).floor_div(@ration_grams) } else { 0 }
}

// Two households' parts are the same fraction of their rations, to the gram.
pub proof fn parts_are_in_proportion(supply: Supply, a: Int, b: Int) {
  require supply.supplied_grams >= 0
  claim if a >= 0 and b >= 0 { supply.part_for(a) * b <= (supply.part_for(b) + 1) * a }
  claim if a <= b { supply.part_for(a) <= supply.part_for(b) }

  if supply.ration_grams > 0 and a >= 0 and b >= 0 {
    prove supply.part_for(a) * supply.ration_grams <= a * supply.supplied_grams
  }
}

// What a group can draw on, once its carry is settled.
spec fn free_grams(stock: Amounts, carry: Amounts, food: Str) -> Int {
  if stock.get(food) is some(grams) { max(grams - scale.grams_of(carry, food), 0) } else { 0 }
}

// The grams of `food` that are supplied for its own ration.
spec fn own_grams(supplies: [Supply], food: Str) -> Int {
  supplies.sum(each => if each.food == food and each.in_place_of is none {
    each.supplied_grams
  } else {
    0
  })
}

// The same, with those that stand in for other foods.
spec fn used_grams(supplies: [Supply], food: Str) -> Int {
  supplies.sum(each => if each.food == food { each.supplied_grams } else { 0 })
}

spec fn are_for_rations(
  supplies: [Supply],
  foods: Map<Text, Food>,
  rations: Amounts,
  stock: Amounts,
) -> Bool {
  every supply in supplies {
    stock.has(supply.food)
      and foods.has(supply.ration_food())
      and rations.get(supply.ration_food()) == supply.ration_grams
  }
}

spec fn is_what_remains(
  available: Amounts,
  stock: Amounts,
  carry: Amounts,
  supplies: [Supply],
) -> Bool {
  every id: Text {
    available.has(id) == stock.has(id)
      and scale.grams_of(available, id) >= 0
      and scale.grams_of(available, id) == free_grams(stock, carry, id) - used_grams(supplies, id)
  }
}

pub data Served {
  supplies: List<Supply>,
  unmet: Amounts,  // the grams of each ration that neither its food nor a substitute made up
}

// Serves one priority group, and leaves in `stock` what the later groups may have. `rations` and
// `carry` are the totals of its households.
pub fn supply_group(
  foods: Map<Text, Food>,
  rations: Amounts,
  carry: Amounts,
  edit stock: Amounts,
) -> Served {
  claim are_for_rations(result.supplies, foods, rations, old stock)

  // A ration is cut no deeper than the stock calls for.
  claim every id, _ in foods {
    own_grams(result.supplies, id)
      == min(scale.grams_of(rations, id), free_grams(old stock, carry, id))
  }

  // What a food supplies itself is never counted as unmet.
  claim every id, grams in result.unmet {
    0 < grams <= scale.grams_of(rations, id) - own_grams(result.supplies, id)
  }

  // No gram is promised twice, and all that isn't used goes on to the next group.
  claim every id: Text { stock.has(id) == (old stock).has(id) }
  claim every id, grams in old stock {
    used_grams(result.supplies, id) <= free_grams(old stock, carry, id)
      and stock.get(id)
        == min(grams, free_grams(old stock, carry, id) - used_grams(result.supplies, id))
  }

  // What rounding owes the group is set aside first, and what it has had in advance counts toward
  // its rations. So rounding alone never causes a cut.
  var available = Amounts()
  for id, grams in stock { available[id] = max(grams - scale.grams_of(carry, id), 0) }

  var supplies = List<Supply>()
  for id, _ in foods {
    invariant is_what_remains(available, stock, carry, supplies)
    invariant are_for_rations(supplies, foods, rations, stock)
    invariant supplies.all(supply => supply.in_place_of is none)
    invariant every supply in supplies {
      supply.supplied_grams == min(supply.ration_grams, free_grams(stock, carry, supply.food))
    }

    invariant every each: Text { used_grams(supplies, each) == own_grams(supplies, each) }
    invariant every each: Text {
      own_grams(supplies, each)
        == if foods.has(each) and not _rest.has(each) {
          min(scale.grams_of(rations, each), free_grams(stock, carry, each))
        } else {
          0
        }
    }

    ration_grams = rations.get(id) else continue
    supplied_grams = min(ration_grams, available[id])
    available[id] -= supplied_grams
    supplies.push(Supply { food: id, ration_grams, supplied_grams })
  }

  // Substitutes come second, so that they never take from a food's own ration in this group.
  spec own_supplies = supplies
  var unmet = Amounts()
  for own in copy supplies {
    invariant is_what_remains(available, stock, carry, supplies)
    invariant are_for_rations(supplies, foods, rations, stock)
    invariant every each: Text { own_grams(supplies, each) == own_grams(own_supplies, each) }
    invariant every each, grams in unmet {
      0 < grams <= scale.grams_of(rations, each) - own_grams(own_supplies, each)
    }

    prove own.ration_food() == own.food and rations.get(own.food) == own.ration_grams
    prove own.supplied_grams == own_grams(own_supplies, own.food)
    var missing = own.ration_grams - own.supplied_grams
    for substitute in foods[own.food].substitutes {
      invariant is_what_remains(available, stock, carry, supplies)
      invariant are_for_rations(supplies, foods, rations, stock)
      invariant every each: Text { own_grams(supplies, each) == own_grams(own_supplies, each) }
      invariant missing <= own.ration_grams - own.supplied_grams

      (replaced, grams) = make_up(missing, substitute.grams_per_kg, available[substitute.food])
      if grams == 0 { continue }
      missing -= replaced
      available[substitute.food] -= grams
      supplies.push(Supply {
        food: substitute.food,
        in_place_of: own.food,
        ration_grams: own.ration_grams,
        supplied_grams: grams,
      })
    }

    if missing > 0 { unmet[own.food] = missing }
  }

  // One group's advance isn't in the warehouse, so it's no use to the next.
  for id, grams in available {
    invariant every each: Text {
      stock.get(each)
        == if available.has(each) and not _rest.has(each) {
          some(min(scale.grams_of(old stock, each), available[each]))
        } else {
          (old stock).get(each)
        }
    }

    stock[id] = min(stock[id], grams)
  }

  Served { supplies, unmet }
}

// A household's shortfall, when `unmet` grams of its group's ration are missing.
pub fn short_grams(ration: Int, unmet: Int, group_ration: Int) -> Int {
  require ration >= 0 and 0 < unmet <= group_ration
  claim (result - 1) * group_ration < ration * unmet <= result * group_ration

  // With its part of what was met, it's the whole ration.
  claim (ration * (group_ration - unmet)).floor_div(group_ration) + result == ration

  ration.mul_div(unmet, group_ration, :ceiling) else panic("a shortfall is at most the ration")
}

// Returns how many of the `missing` grams a substitute replaces, and how many grams of it that
// takes.
fn make_up(missing: Size, grams_per_kg: GramsPerKilo, available: Size) -> (Int, Int) {
  claim 0 <= result.0 <= missing and 0 <= result.1 <= available
  claim (result.1 - 1) * 1000 < result.0 * grams_per_kg <= result.1 * 1000

  // It replaces all that it can.
  claim result.0 == missing or (result.0 + 1) * grams_per_kg > available * 1000

  replaced = min(missing, available * 1000 / grams_per_kg)
  (replaced, (replaced * grams_per_kg).ceil_div(1000))
}

// Shares `supplied` grams among the households of one group, in proportion to their `rations`.
pub fn in_proportion(rations: [Int], supplied: Size) -> List<Int> {
  require rations.all(ration => ration >= 0) and rations.sum() >= 1
  claim result.size == rations.size

  // Each gets the same fraction of its ration, which is supplied / rations.sum(), to the gram.
  claim every i in 0..rations.size {
    result[i] * rations.sum() <= rations[i] * supplied < (result[i] + 1) * rations.sum()
  }

  // No food is made up, and under a gram for each household goes unshared.
  claim supplied - rations.size < result.sum() <= supplied

  total = rations.sum()
  var shares = List<Int>()
  for at, ration in rations {
    invariant shares.size == at
    invariant every i in 0..at {
      shares[i] * total <= rations[i] * supplied < (shares[i] + 1) * total
    }

    invariant shares.sum() * total
      <= rations[..at].sum() * supplied
      <= shares.sum() * total + at * (total - 1)

    shares.push(ration.mul_div(supplied, total, :floor) else panic("a share is at most the supply"))
  }

  shares
}

// Sharing out the stock, in grams, before anything is rounded to packages.
part proofs/shortage

import json { Json }
import ./draw { Draw, draw_of, with_parts }
import ./food { Food, GramsPerKilo }
import ./proportion { part_of }
import ./scale { Amounts }

// What a priority group gets of `food`, toward a ration that adds up to `ration_grams`. The ratio
// of the two is the same for each of its households.
pub data Supply is Json {
  food: Text,
  in_place_of: Text? = none,  // the ration's food, if this is a substitute
  ration_grams: Int,
  supplied_grams: Int,
}

// The food whose ration this goes toward.
pub spec fn Supply.ration_food(self) -> Text { @in_place_of else @food }

// The part of this that goes to a household whose ration is `grams`.
pub spec fn Supply.part_for(self, grams: Int) -> Int {
  part_of(grams, @supplied_grams, @ration_grams)
}

// Two households' parts are the same fraction of their rations, to the gram.
pub proof fn parts_are_in_proportion(supply: Supply, a: Int, b: Int) {
  require supply.supplied_grams >= 0
  claim if a >= 0 and b >= 0 { supply.part_for(a) * b <= (supply.part_for(b) + 1) * a }
  claim if a <= b { supply.part_for(a) <= supply.part_for(b) }

  if supply.ration_grams > 0 and a >= 0 and b >= 0 {
    prove supply.part_for(a) * supply.ration_grams <= a * supply.supplied_grams
  }
}

// What one household of a group is owed, before any cut.
pub data Need { rations: read Amounts, carry: read Amounts }

fn rations_of(group: [Need], food: Str) -> List<Int> {
  claim result == each_ration(group, food)

  group.map(need => scale.grams_of(need.rations, food))
}

pub data Served {
  supplies: List<Supply>,
  unmet: Amounts,  // the grams of each ration that neither its food nor a substitute made up
}

// Serves one priority group, and leaves in `stock_grams` what remains after its draw.
pub fn supply_group(foods: Map<Text, Food>, group: [Need], edit stock_grams: Amounts) -> Served {
  claim are_for_rations(result.supplies, foods, group)

  // A food's own ration gets the largest share whose draw fits the stock.
  claim every id, food in foods {
    is_largest_share(
      group,
      id,
      food,
      own_grams(result.supplies, id),
      scale.grams_of(old stock_grams, id),
    )
  }

  // What a food supplies itself is never counted as unmet.
  claim every id, grams in result.unmet {
    0 < grams <= each_ration(group, id).sum() - own_grams(result.supplies, id)
  }

  // With no substitute, all the rest is.
  claim every id, food in foods {
    if food.substitutes.is_empty() {
      own_grams(result.supplies, id) + scale.grams_of(result.unmet, id)
        >= each_ration(group, id).sum()
    }
  }

  // No gram is promised that isn't there, and all that isn't drawn goes on to the next group.
  claim every id: Text { stock_grams.has(id) == (old stock_grams).has(id) }
  claim every id, food in foods {
    left = scale.grams_of(old stock_grams, id) - drawn_by(group, result.supplies, id, food)
    (left >= 0 or used_grams(result.supplies, id) == 0) and stock_grams.get(id) == max(left, 0)
  }

  // The group's carry is drawn first, so rounding alone never causes a cut.
  var draws = Map<Text, Draw>(), supplies = List<Supply>()
  for id, food in foods {
    invariant are_for_rations(supplies, foods, group)
    invariant every each: Text { draws.has(each) == (foods.has(each) and not _rest.has(each)) }
    invariant every supply in supplies {
      supply.in_place_of is none
        and draws.has(supply.food)
        and supply.supplied_grams == own_grams(supplies, supply.food)
    }

    invariant every each, its in foods {
      if draws.get(each) is some(drawn) {
        grams = scale.grams_of(stock_grams, each)
        is_draw(drawn, group, supplies, each, its, grams)
          and is_largest_share(group, each, its, own_grams(supplies, each), grams)
      }
    }

    invariant every each, _ in draws {
      each_ration(group, each).sum() <= 0 or supplies.any(supply => supply.food == each)
    }

    var drawn = Draw(food.package_grams, group.map(need => scale.grams_of(need.carry, id)))
    prove used_grams(supplies, id) == 0 and own_grams(supplies, id) == 0
    proof unsupplied_is_just_carry(group, supplies, id)
    prove drawn.owed == each_owed(group, [], id) and drawn.total == total_carry(group, id)
    rations = rations_of(group, id)
    ration_grams = rations.sum()
    if ration_grams > 0 {
      supplied_grams = drawn.room(rations, ration_grams, stock_grams[id])
      drawn = drawn.plus(rations, supplied_grams)
      prove is_largest_share(group, id, food, supplied_grams, scale.grams_of(stock_grams, id))
      supply = Supply { food: id, ration_grams, supplied_grams }
      proof supply_is_shared(group, supplies, supply)
      supplies.push(supply)
    }

    prove is_draw(drawn, group, supplies, id, food, scale.grams_of(stock_grams, id))
    prove is_largest_share(
      group,
      id,
      food,
      own_grams(supplies, id),
      scale.grams_of(stock_grams, id),
    )

    draws[id] = drawn
  }

  // Substitutes come second, so that they never take from a food's own ration in this group.
  spec own_supplies = supplies
  var unmet = Amounts()
  for at, own in copy supplies {
    invariant every i in 0..at {
      done = own_supplies[i]
      if foods.get(done.food)?.substitutes.is_empty() == true {
        scale.grams_of(unmet, done.food)
          >= each_ration(group, done.food).sum() - own_grams(own_supplies, done.food)
      }
    }

    invariant are_for_rations(supplies, foods, group)
    invariant are_draws(draws, group, supplies, foods, stock_grams)
    invariant every each: Text { own_grams(supplies, each) == own_grams(own_supplies, each) }
    invariant every each, grams in unmet {
      0 < grams <= each_ration(group, each).sum() - own_grams(own_supplies, each)
    }

    prove own.ration_food() == own.food and own.ration_grams == each_ration(group, own.food).sum()
    prove own.supplied_grams == own_grams(own_supplies, own.food)
    missing = substitute_for(own, foods, group, stock_grams, edit draws, edit supplies)
    if missing > 0 { unmet[own.food] = missing }
  }

  for id, drawn in draws {
    invariant every each: Text {
      stock_grams.get(each)
        == if draws.get(each) is some(done) and not _rest.has(each) {
          some(
            max(
              scale.grams_of(old stock_grams, each)
                - draw_of(done.owed, done.total, done.package_grams),
              0,
            )
          )
        } else {
          (old stock_grams).get(each)
        }
    }

    invariant every each: Text { stock_grams.has(each) == (old stock_grams).has(each) }

    stock_grams[id] = max(stock_grams[id] - drawn.grams(), 0)
  }

  Served { supplies, unmet }
}

// Makes up what a food's `own` supply lacks from its substitutes. Returns the grams still missing.
fn substitute_for(
  own: Supply,
  foods: Map<Text, Food>,
  group: [Need],
  stock_grams: Amounts,
  edit draws: Map<Text, Draw>,
  edit supplies: List<Supply>,
) -> Int {
  proved require foods.has(own.food) and own.ration_grams == each_ration(group, own.food).sum()
  proved require are_for_rations(supplies, foods, group)
  proved require are_draws(draws, group, supplies, foods, stock_grams)
  claim are_for_rations(supplies, foods, group)
    and are_draws(draws, group, supplies, foods, stock_grams)
  claim every id: Text { own_grams(supplies, id) == own_grams(old supplies, id) }
  claim result <= own.ration_grams - own.supplied_grams
  claim if foods.get(own.food)?.substitutes.is_empty() == true {
    result == own.ration_grams - own.supplied_grams
  }

  var missing = own.ration_grams - own.supplied_grams
  if missing == 0 { return 0 }

  rations = rations_of(group, own.food)
  for substitute in foods[own.food].substitutes {
    invariant are_for_rations(supplies, foods, group)
    invariant are_draws(draws, group, supplies, foods, stock_grams)
    invariant every id: Text { own_grams(supplies, id) == own_grams(old supplies, id) }
    invariant missing <= own.ration_grams - own.supplied_grams

    edit drawn = draws[substitute.food]
    wanted = missing.mul_div(substitute.grams_per_kg, 1000, :ceiling)
      else panic("a substitute weighs at most 100 times what is missing")
    room = drawn.room(rations, wanted, stock_grams[substitute.food])
    (replaced, grams) = make_up(missing, substitute.grams_per_kg, room)
    if grams == 0 { continue }
    missing -= replaced
    drawn = drawn.plus(rations, grams)
    supply = Supply {
      food: substitute.food,
      in_place_of: own.food,
      ration_grams: own.ration_grams,
      supplied_grams: grams,
    }

    proof supply_is_shared(group, supplies, supply)
    supplies.push(supply)
  }

  missing
}

// Returns how many of the `missing` grams a substitute replaces, and how many grams of it that
// takes.
fn make_up(missing: Size, grams_per_kg: GramsPerKilo, available: Size) -> (Int, Int) {
  claim 0 <= result.0 <= missing and 0 <= result.1 <= available
  claim (result.1 - 1) * 1000 < result.0 * grams_per_kg <= result.1 * 1000

  // It replaces all that it can.
  claim result.0 == missing or (result.0 + 1) * grams_per_kg > available * 1000

  replaced = min(missing, available * 1000 / grams_per_kg)
  (replaced, (replaced * grams_per_kg).ceil_div(1000))
}

// Serves a priority group: what each of its households is due from the stock, and what it's left
// short of. All of this is in grams, before any rounding.
import ./food { Food }
import ./proportion
import ./recipient { Recipient, to_pack, to_pack_is_packed }
import ./scale { Amounts }
import ./shortage { due_from, Need, Served, Supply }

// Sets what each household of one priority group is due, and what it's left short of.
pub fn serve_group(
  edit group: [Recipient],
  foods: Map<Text, Food>,
  edit stock_grams: Amounts,
) -> List<Supply> {
  proved require group.all(each => each.due.is_empty())
  claim every i in 0..group.size {
    identical(group[i], Recipient { ..(old group)[i], due: group[i].due, short: group[i].short })
  }

  claim every id: Text { stock_grams.has(id) == (old stock_grams).has(id) }
  claim result.all(supply => supply.supplied_grams >= 0)
  claim every supply in result {
    foods.has(supply.ration_food())
      and stock_grams.has(supply.food)
      and supply.ration_grams
        == (old group).sum(each => scale.grams_of(each.owed.rations, supply.ration_food()))
  }

  claim every i in 0..group.size {
    every id: Text {
      scale.grams_of(group[i].due, id)
        == scale.grams_of((old group)[i].due, id)
          + due_from(result, (old group)[i].owed.rations, id)
    }
  }

  // What is to be packed fits the stock, unless it's all carry.
  claim every id, food in foods {
    to_pack(group, id, food.package_grams)
      <= max(scale.grams_of(old stock_grams, id), to_pack(old group, id, food.package_grams))
  }

  needs = group.map(each => Need { rations: each.owed.rations, carry: each.owed.carry })
  spec unserved = group
  spec grams_before = stock_grams
  spec wanted = needs
  Served { supplies, unmet } = shortage.supply_group(foods, needs, edit stock_grams)
  for at, supply in supplies {
    invariant every i in 0..group.size {
      identical(group[i], Recipient { ..(old group)[i], due: group[i].due })
    }

    invariant every i in 0..group.size {
      every id: Text {
        scale.grams_of(group[i].due, id)
          == scale.grams_of((old group)[i].due, id)
            + due_from(supplies[..at], (old group)[i].owed.rations, id)
      }
    }

    share_out(edit group, supply)
  }

  rations = Map.of(supplies, supply => (supply.in_place_of else supply.food, supply.ration_grams))
  set_shortfalls(edit group, unmet, rations)
  prove every id, food in foods {
    to_pack(group, id, food.package_grams)
      <= max(scale.grams_of(grams_before, id), to_pack(unserved, id, food.package_grams))
  } by {
    shortage.unsupplied_is_just_carry(wanted, supplies, id)
    to_pack_is_packed(unserved, shortage.each_owed(wanted, [], id), id, food.package_grams)
    to_pack_is_packed(group, shortage.each_owed(wanted, supplies, id), id, food.package_grams)
  }

  supplies
}

fn share_out(edit group: [Recipient], supply: Supply) {
  proved require supply.ration_grams
    == group.sum(each => scale.grams_of(each.owed.rations, supply.ration_food()))
  claim supply.supplied_grams >= 0
  claim every i in 0..group.size { has_part_added((old group)[i], group[i], supply) }

  ration_food = supply.in_place_of else supply.food
  each_ration = group.map(recipient => scale.grams_of(recipient.owed.rations, ration_food))
  parts = proportion.in_proportion(each_ration, supply.supplied_grams)
  prove each_ration.sum() == supply.ration_grams
  prove every i in 0..group.size { parts[i] == supply.part_for(each_ration[i]) }
  for at, grams in parts {
    invariant every i in 0..at { has_part_added((old group)[i], group[i], supply) }
    invariant every i in at..group.size { identical((old group)[i], group[i]) }

    group[at].due.get_or_insert(supply.food, 0) += grams
  }
}

spec fn has_part_added(was: Recipient, now: Recipient, supply: Supply) -> Bool {
  part = supply.part_for(scale.grams_of(was.owed.rations, supply.ration_food()))
  identical(now, Recipient { ..was, due: now.due }) and every id: Text {
    scale.grams_of(now.due, id)
      == scale.grams_of(was.due, id) + if id == supply.food { part } else { 0 }
  }
}

fn set_shortfalls(edit group: [Recipient], unmet: Amounts, group_rations: Amounts) {
  claim every i in 0..group.size {
    identical(group[i], Recipient { ..(old group)[i], short: group[i].short })
  }

  for edit recipient in group {
    for id, grams in unmet {
      ration = recipient.owed.rations.get(id) else continue
      recipient.short[id] = proportion.short_grams(ration, grams, group_rations[id])
    }
  }
}

// `grams_before` is the stock that the group was served from. Being due a food isn't enough, since
// the group's advances can make a little due of one that has run out.
pub fn mark_those_with_nothing_left(edit group: [Recipient], grams_before: Amounts) {
  claim every i in 0..group.size {
    identical(group[i], Recipient { ..(old group)[i], has_nothing_left: group[i].has_nothing_left })
  }

  claim every each in group {
    each.has_nothing_left
      or each.owed.rations.is_empty()
      or each.due.any((id, grams) => grams > 0 and grams_before.has(id))
  }

  for edit recipient in group {
    is_supplied =
      recipient.due.any((id, grams) => grams > 0 and scale.grams_of(grams_before, id) > 0)
    recipient.has_nothing_left = not is_supplied and not recipient.owed.rations.is_empty()
  }
}

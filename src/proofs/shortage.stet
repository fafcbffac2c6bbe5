// The terms in which `supply_group` says what a group gets.
part of shortage

// The grams of `food` that are supplied for its own ration.
spec fn own_grams(supplies: [Supply], food: Str) -> Int {
  supplies.sum(each => if each.food == food and each.in_place_of is none {
    each.supplied_grams
  } else {
    0
  })
}

// The same, with those that stand in for other foods.
pub spec fn used_grams(supplies: [Supply], food: Str) -> Int {
  supplies.sum(each => if each.food == food { each.supplied_grams } else { 0 })
}

// The grams of `food` that `supplies` give a household with these rations.
pub spec fn due_from(supplies: [Supply], rations: Amounts, food: Str) -> Int {
  supplies.sum(supply => if supply.food == food {
    supply.part_for(scale.grams_of(rations, supply.ration_food()))
  } else {
    0
  })
}

spec fn each_ration(group: [Need], food: Str) -> [Int] {
  group.map(need => scale.grams_of(need.rations, food))
}

spec fn total_carry(group: [Need], food: Str) -> Int {
  group.sum(need => scale.grams_of(need.carry, food))
}

// Each household's carry of a food, and what these supplies make it due.
pub spec fn each_owed(group: [Need], supplies: [Supply], food: Str) -> [Int] {
  group.map(need => scale.grams_of(need.carry, food) + due_from(supplies, need.rations, food))
}

// What a group draws on a food, if it gets these supplies.
spec fn drawn_by(group: [Need], supplies: [Supply], id: Str, food: Food) -> Int {
  total = total_carry(group, id) + used_grams(supplies, id)
  draw_of(each_owed(group, supplies, id), total, food.package_grams)
}

// Whether the group's carry and `supplied` grams for the food's own ration fit the stock.
spec fn own_share_fits(
  group: [Need],
  id: Str,
  food: Food,
  supplied: Int,
  stock_grams: Int,
) -> Bool {
  draw_of(own_share(group, id, supplied), total_carry(group, id) + supplied, food.package_grams)
    <= stock_grams
}

spec fn own_share(group: [Need], id: Str, supplied: Int) -> [Int] {
  with_parts(each_owed(group, [], id), each_ration(group, id), supplied)
}

// No larger share both fits the stock and gives anyone more.
spec fn is_largest_share(
  group: [Need],
  id: Str,
  food: Food,
  supplied: Int,
  stock_grams: Int,
) -> Bool {
  ration = each_ration(group, id).sum()
  0 <= supplied <= max(ration, 0) and every more in supplied..=ration {
    not own_share_fits(group, id, food, more, stock_grams)
      or own_share(group, id, more) == own_share(group, id, supplied)
  }
}

spec fn are_for_rations(supplies: [Supply], foods: Map<Text, Food>, group: [Need]) -> Bool {
  every supply in supplies {
    foods.has(supply.food)
      and foods.has(supply.ration_food())
      and supply.supplied_grams >= 0
      and supply.ration_grams == each_ration(group, supply.ration_food()).sum()
  }
}

// Whether this is the group's draw on a food so far, which fits the stock unless it's just carry.
spec fn is_draw(
  drawn: Draw,
  group: [Need],
  supplies: [Supply],
  id: Str,
  food: Food,
  stock_grams: Int,
) -> Bool {
  drawn.package_grams == food.package_grams
    and drawn.owed == each_owed(group, supplies, id)
    and drawn.total == total_carry(group, id) + used_grams(supplies, id)
    and (used_grams(supplies, id) == 0 or drawn_by(group, supplies, id, food) <= stock_grams)
}

spec fn are_draws(
  draws: Map<Text, Draw>,
  group: [Need],
  supplies: [Supply],
  foods: Map<Text, Food>,
  stock_grams: Amounts,
) -> Bool {
  (every id: Text { draws.has(id) == foods.has(id) }) and every id, food in foods {
    draws.get(id) is some(drawn)
      and is_draw(drawn, group, supplies, id, food, scale.grams_of(stock_grams, id))
  }
}

// A supply adds each household's part to what it's owed of that food, and changes no other food.
proof fn supply_is_shared(group: [Need], supplies: [Supply], supply: Supply) {
  require supply.ration_grams == each_ration(group, supply.ration_food()).sum()
  claim each_owed(group, supplies + [supply], supply.food) == with_parts(
    each_owed(group, supplies, supply.food),
    each_ration(group, supply.ration_food()),
    supply.supplied_grams,
  )

  claim every id: Text {
    if id != supply.food {
      each_owed(group, supplies + [supply], id) == each_owed(group, supplies, id)
    }
  }
}

pub proof fn unsupplied_is_just_carry(group: [Need], supplies: [Supply], id: Str) {
  require supplies.all(supply => supply.supplied_grams >= 0)
  claim if used_grams(supplies, id) == 0 {
    each_owed(group, supplies, id) == each_owed(group, [], id)
  }

  if used_grams(supplies, id) == 0 {
    prove every supply in supplies { supply.food != id or supply.supplied_grams == 0 }
  }
}

fn rice(grams: Int) -> Amounts { Map.of_pairs([("rice", grams)]) }

// Returns what a group gets of its rice, and what is left for the next.
fn supply_rice(ration: Int, carry: Int, stock_grams: Int) -> (Int, Int) {
  var stock = rice(stock_grams)
  foods: Map<Text, Food> = Map.of_pairs([("rice", Food { package_grams: 1 })])
  (rations, carried) = (rice(ration), rice(carry))
  supplies = supply_group(foods, [Need { rations, carry: carried }], edit stock).supplies
  (supplies[0].supplied_grams, stock["rice"])
}

test "a group gets its rations, or all that there is" {
  expect supply_rice(ration: 600, carry: 0, stock_grams: 1000) == (600, 400)
  expect supply_rice(ration: 1600, carry: 0, stock_grams: 1000) == (1000, 0)
}

test "grams that rounding owes aren't shared out a second time" {
  expect supply_rice(ration: 600, carry: 300, stock_grams: 1000) == (600, 100)
  expect supply_rice(ration: 900, carry: 300, stock_grams: 1000) == (700, 0)
  expect supply_rice(ration: 900, carry: 300, stock_grams: 0) == (0, 0)
}

test "an advance counts toward a group's own rations, and nobody else's" {
  expect supply_rice(ration: 1500, carry: -500, stock_grams: 1000) == (1500, 0)
  expect supply_rice(ration: 100, carry: -500, stock_grams: 1000) == (100, 1000)
}

test "a substitute meets the grams that it replaces, however much of it that takes" {
  (grams_per_kg, maize, unmet) = each((1250, 500, 301), (1250, 999, 0), (3, 2, 35), (3, 3, 0))
  substitutes: List<food.Substitute> = [food.Substitute { food: "maize", grams_per_kg }]
  foods: Map<Text, Food> = Map.of_pairs([
    ("maize", Food { package_grams: 1 }),
    ("rice", Food { package_grams: 1, substitutes }),
  ])

  var stock: Amounts = Map.of_pairs([("maize", maize), ("rice", 300)])
  (rations, carry) = (rice(1001), rice(0))
  served = supply_group(foods, [Need { rations, carry }], edit stock)
  expect scale.grams_of(served.unmet, "rice") == unmet
}

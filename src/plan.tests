fn needing_rice(household: Str, priority: Int, grams: Int, carry: Int = 0) -> Recipient {
  owed = Entitlement {
    rations: Map.of_pairs([("rice", grams)]),
    carry: Map.of_pairs([("rice", carry)]),
  }

  Recipient { household, priority, owed }
}

fn rice_in_kilos(in_stock: Int) -> Map<Text, Food> {
  Map.of_pairs([("rice", Food { package_grams: 1000, in_stock })])
}

// Each line of each parcel, as "household food due packages carried-out".
fn lines_of(plan: Allocation) -> List<Text> {
  plan.parcels.flat_map(((household, parcel)) => parcel.lines.map(line => {
    "{household} {line.food} {line.due_grams} {line.packages} {line.carried_out()}"
  }))
}

test "the first group is served in full, and the next is cut evenly" {
  recipients = [needing_rice("a", 2, 3000), needing_rice("b", 1, 4000), needing_rice("c", 2, 9000)]
  plan = allocate(recipients, rice_in_kilos(10))
  expect lines_of(plan) == ["b rice 4000 4 0", "a rice 1500 2 -500", "c rice 4500 4 500"]
  expect plan.summary.packages["rice"] == 10
}

test "carry is added after the cut, and is never cut itself" {
  recipients = [needing_rice("a", 1, 4000, carry: 400), needing_rice("b", 1, 4000, carry: -400)]
  expect lines_of(allocate(recipients, rice_in_kilos(4)))
    == ["a rice 2000 2 400", "b rice 2000 2 -400"]
}

test "a household gets no parcel, rather than an empty one that uses up its days" {
  recipients = [needing_rice("a", 1, 2000), needing_rice("b", 2, 2000)]
  plan = allocate(recipients, rice_in_kilos(2))
  expect lines_of(plan) == ["a rice 2000 2 0"] and plan.summary.deferred_households == 1
}

test "one group's advance doesn't promise another group food that isn't there" {
  recipients = [needing_rice("a", 1, 400), needing_rice("b", 2, 400, carry: -400)]
  expect allocate(recipients, rice_in_kilos(0)).summary.groups[0].supplies[0].supplied_grams == 0
}

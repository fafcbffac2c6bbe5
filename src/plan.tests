import ./entitlement { Entitlement }
import ./food { Substitute }

fn needing_rice(household: Str, priority: Int, grams: Int, carry: Int = 0) -> Recipient {
  owed = Entitlement {
    rations: Map.of_pairs([("rice", grams)]),
    carry: Map.of_pairs([("rice", carry)]),
  }

  Recipient { household, priority, owed }
}

fn rice_in_kilos(packages: Int) -> Map<Text, Food> {
  Map.of_pairs([("rice", Food { package_grams: 1000, in_stock: packages })])
}

// Each line of each parcel, as "household food due packages carried-out".
fn lines_of(plan: Allocation) -> List<Text> {
  plan.parcels.flat_map(((household, parcel)) => parcel.lines.map(line => {
    "{household} {line.food} {line.due_grams} {line.packages} {line.carried_out()}"
  }))
}

test "the first group is served in full, and the next is cut evenly" {
  recipients = [needing_rice("a", 2, 3000), needing_rice("b", 1, 4000), needing_rice("c", 2, 9000)]
  plan = allocate(recipients, rice_in_kilos(10))
  expect lines_of(plan) == ["b rice 4000 4 0", "a rice 1500 2 -500", "c rice 4500 4 500"]
  expect plan.summary.packages["rice"] == 10
}

test "carry is added after the cut, and is never cut itself" {
  recipients = [needing_rice("a", 1, 4000, carry: 400), needing_rice("b", 1, 4000, carry: -400)]
  expect lines_of(allocate(recipients, rice_in_kilos(4)))
    == ["a rice 2000 2 400", "b rice 2000 2 -400"]
}

test "a household that nothing is left for gets no parcel, so it keeps its days" {
  recipients = [needing_rice("a", 1, 2000), needing_rice("b", 2, 2000)]
  plan = allocate(recipients, rice_in_kilos(2))
  expect lines_of(plan) == ["a rice 2000 2 0"] and plan.summary.deferred_households == 1
}

test "a deep cut defers a group only if all of its households round to nothing" {
  recipients = [needing_rice("a", 1, 2000), needing_rice("b", 1, 10_000)]
  expect lines_of(allocate(recipients, rice_in_kilos(2)))
    == ["a rice 333 0 333", "b rice 1666 2 -334"]

  sacks: Map<Text, Food> = Map.of_pairs([("rice", Food { package_grams: 25_000, in_stock: 4 })])
  ten = List.filled_by(10, i => needing_rice("h{i}", 1, 12_000))
  expect allocate(ten, sacks).summary.deferred_households == 10
}

test "without a shortage, a household that is due too little for a package gets an empty parcel" {
  recipients = [
    needing_rice("a", 1, 400),
    needing_rice("b", 1, 2000),
    needing_rice("c", 1, 800, carry: -900),
  ]
  expect lines_of(allocate(recipients, rice_in_kilos(99)))
    == ["a rice 400 0 400", "b rice 2000 2 0", "c rice 800 0 -100"]
}

test "a household that is due nothing from the stock gets no empty parcel" {
  var unrationed = needing_rice("b", 1, 1, carry: 300)
  unrationed.owed.rations.clear()
  expect lines_of(allocate([needing_rice("a", 1, 2000), unrationed], rice_in_kilos(9)))
    == ["a rice 2000 2 0"]

  // The only rice that "b" could be due is the advance that "a" has had.
  var recipients = [needing_rice("a", 1, 400, carry: -400), needing_rice("b", 1, 400)]
  var foods = rice_in_kilos(0)
  recipients[0].owed.rations["salt"] = 50
  foods["salt"] = Food { package_grams: 50, in_stock: 1 }
  expect lines_of(allocate(recipients, foods)) == ["a rice 200 0 -200", "a salt 50 1 0"]
}

test "one group's advance doesn't promise another group food that isn't there" {
  recipients = [needing_rice("a", 1, 400), needing_rice("b", 2, 400, carry: -400)]
  expect allocate(recipients, rice_in_kilos(0)).summary.groups[0].supplies[0].supplied_grams == 0
}

test "carry alone makes a parcel only for days that have no ration" {
  var household = needing_rice("a", 1, 2000, carry: 1400)
  expect lines_of(allocate([household], rice_in_kilos(1))) == []

  household.owed.rations.clear()
  expect lines_of(allocate([household], rice_in_kilos(1))) == ["a rice 0 1 400"]
}

test "a later group's carry takes no package from an earlier group, even if it gets another food" {
  var recipients = [needing_rice("a", 1, 2000), needing_rice("b", 2, 2000, carry: 1400)]
  var foods = rice_in_kilos(2)
  expect lines_of(allocate(recipients, foods)) == ["a rice 2000 2 0"]

  recipients[1].owed.rations["salt"] = 50
  foods["salt"] = Food { package_grams: 50, in_stock: 1 }
  expect lines_of(allocate(recipients, foods))
    == ["a rice 2000 2 0", "b rice 0 0 1400", "b salt 50 1 0"]
}

type Grams = Int where 1 <= it <= 5000
type Carry = Int where -3000 <= it <= 3000

test "whatever it carries, a group that nothing is left for keeps its days and takes no package" (
  later: List<(Grams, Carry)>,
  in_stock: u8,
) {
  first = needing_rice("first", 1, 1000 * Int(in_stock) + 1)
  others = List.filled_by(later.size, i => needing_rice("h{i}", 2, later[i].0, later[i].1))
  plan = allocate(others + [first], rice_in_kilos(in_stock))
  expect plan.parcels == allocate([first], rice_in_kilos(in_stock)).parcels
  expect plan.parcels.size + plan.summary.deferred_households == later.size + 1
}

test "however small a household is, its days take the same cut as the rest of its group's" (
  needs: List<(Grams, Carry)>,
  in_stock: u8,
) {
  group = List.filled_by(needs.size, i => needing_rice("h{i}", 1, needs[i].0, needs[i].1))
  plan = allocate(group, rice_in_kilos(in_stock))
  if plan.summary.packages.is_empty() {
    expect plan.parcels == []
    return
  }

  supply = plan.summary.groups[0].supplies[0]
  for i, (grams, _) in needs {
    parcel = plan.parcels.first_where(((household, _)) => household == "h{i}")
    due = grams * supply.supplied_grams / supply.ration_grams
    expect parcel.map(each => each.1.lines[0].due_grams) == if due > 0 { some(due) } else { none }
  }
}

type Rank = Int where 1 <= it <= 3
data Family { priority: Rank, grams: Grams, carry: Carry, needs_salt: Bool }

// There is plenty of salt, so a household that needs it has a parcel even when the rice has run
// out.
fn allocate_to(families: [Family], rice: Int) -> Allocation {
  var recipients = List<Recipient>(), foods = rice_in_kilos(rice)
  foods["salt"] = Food { package_grams: 50, in_stock: families.size }
  for i, family in families {
    recipients.push(needing_rice("h{i}", family.priority, family.grams, family.carry))
    if family.needs_salt { recipients[i].owed.rations["salt"] = 50 }
  }

  allocate(recipients, foods)
}

test "a group's parcels are the same as if no group came after it" (
  drawn: List<Family>,
  in_stock: u8,
) {
  (families, last) = (drawn.sorted_by(family => family.priority), each(1, 2))
  alone = allocate_to(families.filter(family => family.priority <= last), in_stock % 16)
  expect allocate_to(families, in_stock % 16).parcels.filter(each => each.1.priority <= last)
    == alone.parcels
}

test "a group gives back only packages that rounding added, unless its carry alone is too much" (
  families: List<Family>,
  in_stock: u8,
) {
  var left = Int(in_stock % 16)
  for priority, parcels in allocate_to(families, left).parcels.group_by(each => each.1.priority) {
    rice = parcels.flat_map(each => each.1.lines.filter(line => line.food == "rice"))
    carry = families.filter(each => each.priority == priority and each.carry >= 500)
    if carry.sum(each => each.carry) <= left * 1000 {
      expect rice.all(line => line.carried_out() < 1000)
    }

    left -= rice.sum(line => line.packages)
  }
}

// Maize stands in for rice at 1,200 g to the kilogram, and then wheat does at 1,000 g.
fn cereals(rice: Int, maize: Int, wheat: Int) -> Map<Text, Food> {
  substitutes: List<Substitute> = [
    Substitute { food: "maize", grams_per_kg: 1200 },
    Substitute { food: "wheat", grams_per_kg: 1000 },
  ]

  Map.of_pairs([
    ("maize", Food { package_grams: 100, in_stock: maize }),
    ("rice", Food { package_grams: 100, in_stock: rice, substitutes }),
    ("wheat", Food { package_grams: 100, in_stock: wheat }),
  ])
}

test "substitutes make up what is missing, in order, and in proportion" {
  recipients = [needing_rice("a", 1, 1000), needing_rice("b", 1, 3000)]
  expect lines_of(allocate(recipients, cereals(rice: 40, maize: 99, wheat: 99)))
    == ["a rice 1000 10 0", "b rice 3000 30 0"]
  expect lines_of(allocate(recipients, cereals(rice: 0, maize: 24, wheat: 99))) == [
    "a maize 600 6 0",
    "a rice 0 0 0",
    "a wheat 500 5 0",
    "b maize 1800 18 0",
    "b rice 0 0 0",
    "b wheat 1500 15 0",
  ]
}

test "a substitute comes after its own ration in the group, and before that of a later group" {
  var eats_maize = needing_rice("b", 1, 1)
  eats_maize.owed.rations = Map.of_pairs([("maize", 1000)])
  foods = cereals(rice: 0, maize: 16, wheat: 0)
  expect lines_of(allocate([needing_rice("a", 1, 1000), eats_maize], foods))
    == ["a maize 600 6 0", "a rice 0 0 0", "b maize 1000 10 0"]

  eats_maize.priority = 2
  expect lines_of(allocate([needing_rice("a", 1, 1000), eats_maize], foods))
    == ["a maize 1200 12 0", "a rice 0 0 0", "b maize 400 4 0"]
}

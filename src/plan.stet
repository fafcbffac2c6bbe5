// Works out a distribution: who is owed what, how short stock is shared, and the packages to pick.
import json { Json }
import ./days { Day }
import ./entitlement { Entitlement }
import ./food { Food }
import ./parcel { Line, Parcel }
import ./rounding
import ./scale { Amounts, Scale }
import ./shortage { Supply }
import ./state { State }

pub data Group is Json { priority: Int, households: Int, supplies: List<Supply> }

pub data Summary is Json {
  groups: List<Group>,
  parcels: Int,
  // Households whose parcel would be empty. They get none, so their days stay uncovered.
  deferred_households: Int,
  packages: Map<Text, Int>,
}

// What must not change between making a plan and saving it. Registrars can keep working meanwhile,
// since what they record counts as coming just after the distribution opened.
data Basis {
  foods: List<(Text, Food)>,
  schedule: List<(Day, Scale)>,
  distributions: Int,
  open: Int?,
  people_removed: Int,
}

fn basis_of(state: State) -> Basis {
  Basis {
    foods: state.foods.all().to_list(),
    schedule: state.schedule(),
    distributions: state.distributions.size(),
    open: state.open_distribution(),
    people_removed: state.people_removed,
  }
}

pub type Plan {
  pub readonly through: Day,
  pub readonly summary: Summary,
  pub readonly parcels: List<(Text, Parcel)>,
  basis: Basis,
}

pub fn Plan.is_current(self, state: State) -> Bool { @basis == basis_of(state) }

data Allocation { summary: Summary, parcels: List<(Text, Parcel)> }

// A household that has uncovered days.
data Recipient {
  household: Text,
  priority: Int,
  owed: Entitlement,
  due: Amounts = Amounts(),
  lines: List<Line> = [],
}

pub fn make(state: State, through: Day, today: Day) -> Plan {
  basis = basis_of(state)
  var recipients = List<Recipient>()
  for (id, household) in state.households.all().to_list() {
    // A parcel that nobody can collect would take stock from the others, at every distribution.
    if not state.has_anyone_here(id, today) { continue }

    owed = entitlement.of_household(state, basis.schedule, id, through)
    if owed.shares.is_empty() { continue }
    recipients.push(Recipient { household: id, priority: household.priority, owed })
  }

  Allocation { summary, parcels } = allocate(recipients, Map.of_pairs(basis.foods))
  Plan { through, summary, parcels, basis }
}

fn allocate(take recipients: List<Recipient>, foods: Map<Text, Food>) -> Allocation {
  recipients.sort_by_int(recipient => recipient.priority)
  var stock = Map.of_pairs(foods.map((id, food) => (id, food.in_stock * food.package_grams)))
  var groups = List<Group>(), first = 0
  while first < recipients.size {
    priority = recipients[first].priority
    end = recipients.partition_point(recipient => recipient.priority <= priority)
    supplies = serve_group(edit recipients[first..end], foods, edit stock)
    groups.push(Group { priority, households: end - first, supplies })
    first = end
  }

  var packages = Map<Text, Int>()
  for id, food in foods {
    total = add_lines(edit recipients, id, food)
    if total > 0 { packages[id] = total }
  }

  var parcels = List<(Text, Parcel)>(), deferred_households = 0
  for recipient in take recipients {
    Recipient { household, priority, owed, lines, .. } = take recipient
    if lines.any(line => line.packages > 0) {
      Entitlement { shares, leavers, .. } = take owed
      parcels.push((household, Parcel { priority, shares, leavers, lines }))
    } else {
      deferred_households += 1
    }
  }

  Allocation {
    summary: Summary { groups, parcels: parcels.size, deferred_households, packages },
    parcels,
  }
}

// Sets what each household of one priority group is due.
fn serve_group(
  edit group: [Recipient],
  foods: Map<Text, Food>,
  edit stock: Amounts,
) -> List<Supply> {
  var rations = Amounts(), carry = Amounts()
  for recipient in group {
    scale.add(edit rations, recipient.owed.rations)
    scale.add(edit carry, recipient.owed.carry)
  }

  supplies = shortage.supply_group(foods, rations, carry, edit stock)
  for supply in supplies {
    ration_food = supply.in_place_of else supply.food
    each_ration = group.map(recipient => scale.grams_of(recipient.owed.rations, ration_food))
    for at, grams in shortage.in_proportion(each_ration, supply.supplied_grams) {
      group[at].due.get_or_insert(supply.food, 0) += grams
    }
  }

  supplies
}

// Rounds one food for all groups together, so that no group bears the others' rounding. Returns the
// number of packages.
fn add_lines(edit recipients: [Recipient], id: Str, food: Food) -> Int {
  owed = recipients.map(each => scale.grams_of(each.due, id) + scale.grams_of(each.owed.carry, id))
  packages = rounding.to_packages(owed, food.package_grams, food.in_stock)
  for at, edit recipient in recipients {
    line = Line {
      food: id,
      ration_grams: scale.grams_of(recipient.owed.rations, id),
      due_grams: scale.grams_of(recipient.due, id),
      carried_in: scale.grams_of(recipient.owed.carry, id),
      package_grams: food.package_grams,
      packages: packages[at],
    }

    if line.ration_grams != 0 or line.due_grams != 0 or line.carried_in != 0 {
      recipient.lines.push(line)
    }
  }

  packages.sum()
}

// Works out a distribution: who is owed what, and in which order the priority groups get the stock.
// serving.stet cuts each group, and packing.stet rounds it to parcels.
part proofs/plan

import json { Json }
import ./days { Day }
import ./entitlement
import ./food { Food, grams_in_stock, packages_in_stock }
import ./packing { keeps_whole_packages }
import ./parcel { due_in, Line, Parcel, ration_in, total_packages }
import ./recipient { Recipient, to_pack }
import ./scale { Amounts, Scale }
import ./serving
import ./shortage { Supply }
import ./state { State }

pub data Group is Json { priority: Int, households: Int, supplies: List<Supply> }

pub data Summary is Json {
  groups: List<Group>,
  parcels: Int,
  // Households that get no parcel, so their days stay uncovered. Nothing is due to them from the
  // stock, or their whole group gets no package.
  deferred_households: Int,
  packages: Map<Text, Int>,
}

// What must not change between making a plan and saving it. Registrars can keep working meanwhile,
// since what they record counts as coming just after the distribution opened.
data Basis {
  foods: List<(Text, Food)>,
  schedule: List<(Day, Scale)>,
  distributions: Int,
  open: Int?,
  people_removed: Int,
}

fn basis_of(state: State) -> Basis {
  Basis {
    foods: state.foods.all().to_list(),
    schedule: state.schedule(),
    distributions: state.distributions.size(),
    open: state.open_distribution(),
    people_removed: state.people_removed,
  }
}

pub type Plan {
  pub readonly through: Day,
  pub readonly top_up_of: Int?,
  pub readonly summary: Summary,
  pub readonly parcels: List<(Text, Parcel)>,
  basis: Basis,
}
  claim every (_, parcel) in @parcels { parcel.hand_over is none }
  claim is_cut_by_group(@parcels, @summary.groups)
  claim adds_up(@parcels, @summary.packages)
  claim every (_, parcel) in @parcels { gives_something_for_its_days(parcel.lines) }
  claim every (_, parcel) in @parcels { group_gets_a_package(@parcels, parcel.priority) }

spec fn group_gets_a_package(parcels: [(Text, Parcel)], priority: Int) -> Bool {
  any (_, parcel) in parcels {
    parcel.priority == priority and parcel.lines.any(line => line.packages > 0)
  }
}

// A parcel uses up its days, so if they have any ration, something has to be due for them. Carry
// doesn't count, since it's owed for earlier days.
spec fn gives_something_for_its_days(lines: [Line]) -> Bool {
  lines.any(line => line.due_grams > 0) or every id: Text { ration_in(lines, id) == 0 }
}

// Each priority has one group, whose fractions apply to every parcel of that priority.
spec fn is_cut_by_group(parcels: [(Text, Parcel)], groups: [Group]) -> Bool {
  (every j in 0..groups.size {
    every i in 0..j { groups[i].priority < groups[j].priority }
  })
    and every (_, parcel) in parcels {
      is_cut_with_its_group(parcel.priority, parcel.lines, groups)
    }
}

spec fn is_cut_with_its_group(priority: Int, lines: [Line], groups: [Group]) -> Bool {
  any group in groups {
    group.priority == priority and is_cut_as(lines, group.supplies)
  }
}

// What is due of each food is the household's part of each supply of it, whether that is for the
// food's own ration or stands in for another's.
spec fn is_cut_as(lines: [Line], supplies: [Supply]) -> Bool {
  supplies.all(supply => supply.supplied_grams >= 0) and every id: Text {
    due_in(lines, id) == supplies.sum(supply => if supply.food == id {
      supply.part_for(ration_in(lines, supply.ration_food()))
    } else {
      0
    })
  }
}

spec fn adds_up(parcels: [(Text, Parcel)], totals: Map<Text, Int>) -> Bool {
  every id: Text { total_packages(parcels, id) == (totals.get(id) else 0) }
}

// No household is due less of a food than one in its group that needs no more of anything.
pub proof fn greater_need_is_due_no_less(
  plan: Plan,
  a: (Text, Parcel),
  b: (Text, Parcel),
  id: Text,
) {
  require plan.parcels.has(a) and plan.parcels.has(b) and a.1.priority == b.1.priority
  require every each: Text { ration_in(a.1.lines, each) <= ration_in(b.1.lines, each) }
  claim due_in(a.1.lines, id) <= due_in(b.1.lines, id)

  if plan.summary.groups.first_where(group => group.priority == a.1.priority) is some(group) {
    prove is_cut_as(a.1.lines, group.supplies) and is_cut_as(b.1.lines, group.supplies)
    prove every supply in group.supplies {
      supply.part_for(ration_in(a.1.lines, supply.ration_food()))
        <= supply.part_for(ration_in(b.1.lines, supply.ration_food()))
    }
  }
}

pub fn Plan.is_current(self, state: State) -> Bool { @basis == basis_of(state) }

data Allocation { summary: Summary, parcels: List<(Text, Parcel)> }

// For a top-up, `through` is that of the original.
pub fn make(state: State, through: Day, today: Day, top_up_of: Int? = none) -> Plan {
  claim every (id, parcel) in result.parcels {
    state.households.row(id)?.priority == parcel.priority
  }

  // The parcels hold no more than the warehouse has.
  claim every id: Text {
    total_packages(result.parcels, id) <= (state.foods.row(id)?.in_stock else 0)
  }

  basis = basis_of(state)
  var recipients = List<Recipient>()
  for (id, household) in state.households.all().to_list() {
    // A parcel that nobody can collect would take stock from the others, at every distribution.
    if not state.has_anyone_to_collect(id, today) { continue }

    owed = match top_up_of {
      none => entitlement.of_household(state, basis.schedule, id, through)
      some(original) => entitlement.of_shortfalls(state, id, original)
    }

    if owed.shares.is_empty() { continue }
    recipients.push(Recipient { household: id, priority: household.priority, owed })
  }

  Allocation { summary, parcels } = allocate(recipients, Map.of_pairs(basis.foods))
  Plan { through, top_up_of, summary, parcels, basis }
}

fn allocate(take recipients: List<Recipient>, foods: Map<Text, Food>) -> Allocation {
  proved require recipients.all(each => each.due.is_empty() and each.lines.is_empty())
  claim every (id, parcel) in result.parcels {
    any each in old recipients { each.household == id and each.priority == parcel.priority }
  }

  claim every (_, parcel) in result.parcels { parcel.hand_over is none }
  claim is_cut_by_group(result.parcels, result.summary.groups)
  claim adds_up(result.parcels, result.summary.packages)
  claim every (_, parcel) in result.parcels { gives_something_for_its_days(parcel.lines) }
  claim every (_, parcel) in result.parcels {
    group_gets_a_package(result.parcels, parcel.priority)
  }

  claim every id: Text {
    total_packages(result.parcels, id) <= (foods.get(id)?.in_stock else 0)
  }

  // The group to serve next is at the end, where taking it off moves no other.
  recipients.sort_by_int(recipient => -recipient.priority)
  households = recipients.size
  var stock_grams = grams_in_stock(foods), stock_packages = packages_in_stock(foods)
  var groups = List<Group>(), parcels = List<(Text, Parcel)>()
  spec everyone = recipients
  while not recipients.is_empty() {
    invariant recipients.size <= everyone.size
      and every i in 0..recipients.size { identical(recipients[i], everyone[i]) }
    invariant grams_fit_packages(stock_grams, stock_packages, foods)
    invariant every j in 0..recipients.size {
      every i in 0..j { recipients[i].priority >= recipients[j].priority }
    }

    invariant every each in recipients { groups.all(group => group.priority < each.priority) }
    invariant is_cut_by_group(parcels, groups)
    invariant every (_, parcel) in parcels { group_gets_a_package(parcels, parcel.priority) }
    invariant every id: Text {
      total_packages(parcels, id)
          == (foods.get(id)?.in_stock else 0) - (stock_packages.get(id) else 0)
        and 0 <= (stock_packages.get(id) else 0) <= (foods.get(id)?.in_stock else 0)
    }

    priority = recipients[recipients.size - 1].priority
    group = recipients.split_off(recipients.partition_point(each => each.priority > priority))
    prove group.all(each => each.priority == priority)
    size = group.size
    (supplies, picked) = allocate_group(group, foods, edit stock_grams, edit stock_packages)
    groups.push(Group { priority, households: size, supplies })
    parcels.append(picked)
  }

  var packages = Map<Text, Int>()
  for id, food in foods {
    invariant every each: Text {
      (packages.get(each) else 0) == if _rest.has(each) { 0 } else { total_packages(parcels, each) }
    }

    if stock_packages[id] < food.in_stock { packages[id] = food.in_stock - stock_packages[id] }
  }

  deferred_households = households - parcels.size
  Allocation {
    summary: Summary { groups, parcels: parcels.size, deferred_households, packages },
    parcels,
  }
}

// Cuts and rounds one priority group. It leaves what the later groups may have in `stock_grams`
// and `stock_packages`. The grams can be less than the packages weigh, since what is carried
// forward is drawn without being packed.
fn allocate_group(
  take group: List<Recipient>,
  foods: Map<Text, Food>,
  edit stock_grams: Amounts,
  edit stock_packages: Map<Text, Int>,
) -> (List<Supply>, List<(Text, Parcel)>) {
  proved require group.all(each => each.due.is_empty() and each.lines.is_empty())
  proved require grams_fit_packages(stock_grams, stock_packages, foods)
  claim grams_fit_packages(stock_grams, stock_packages, foods)

  // It gives back only packages that rounding added, unless its carry alone overdraws its stock.
  claim every (_, parcel) in result.1 {
    every line in parcel.lines {
      keeps_whole_packages(line, old group, scale.grams_of(old stock_grams, line.food))
    }
  }

  claim every (id, parcel) in result.1 {
    parcel.hand_over is none
      and is_cut_as(parcel.lines, result.0)
      and gives_something_for_its_days(parcel.lines)
      and any each in old group { each.household == id and each.priority == parcel.priority }
  }

  claim result.1.is_empty()
    or any (_, parcel) in result.1 { parcel.lines.any(line => line.packages > 0) }

  claim every id: Text {
    total_packages(result.1, id)
        == ((old stock_packages).get(id) else 0) - (stock_packages.get(id) else 0)
      and 0 <= (stock_packages.get(id) else 0) <= ((old stock_packages).get(id) else 0)
  }

  grams_before = copy stock_grams
  supplies = serving.serve_group(edit group, foods, edit stock_grams)

  // A parcel of carry alone would use up a household's days.
  spec unmarked = group
  serving.mark_those_with_nothing_left(edit group, grams_before)
  prove every id, food in foods {
    to_pack(group, id, food.package_grams) == to_pack(unmarked, id, food.package_grams)
  }

  group.retain(recipient => not recipient.has_nothing_left)
  prove every id, food in foods {
    to_pack(group, id, food.package_grams) <= to_pack(unmarked, id, food.package_grams)
  }

  spec served = group
  packing.round_all_foods(edit group, foods, edit stock_packages)
  prove every i, each in group {
    is_cut_as(each.lines, supplies) and gives_something_for_its_days(each.lines)
  } by {
    lines_show_the_cut(served[i], each.lines, supplies, foods)
    lines_show_something_due(served[i], each.lines, foods)
  }

  // Rounding up takes more than was drawn.
  for id, food in foods {
    invariant every each, its in foods {
      _rest.has(each)
        or scale.grams_of(stock_grams, each)
          <= (stock_packages.get(each) else 0) * its.package_grams
    }

    stock_grams[id] = min(stock_grams[id], stock_packages[id] * food.package_grams)
  }

  (supplies, packing.pack(group))
}

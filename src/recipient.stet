// A household while its parcel is worked out. serving.stet sets what it's due and short of, in
// grams, and then packing.stet rounds that into its lines.
import ./entitlement { Entitlement }
import ./food { Food, PackageGrams }
import ./parcel { due_in, Line, ration_in }
import ./rounding
import ./scale { Amounts }
import ./shortage { due_from, Supply }
import ./state { Priority }

// A household that has uncovered days, or in a top-up, shortfalls.
pub data Recipient {
  household: Text,
  priority: Priority,
  owed: Entitlement,
  due: Amounts = Amounts(),
  short: Amounts = Amounts(),
  has_nothing_left: Bool = false,  // it has a ration, and the stock has nothing toward it
  lines: List<Line> = [],
}

// The rest are the terms in which each stage tells the next what it has done.

pub spec fn Recipient.is_served_by(self, supplies: [Supply], foods: Map<Text, Food>) -> Bool {
  supplies.all(
    supply => supply.supplied_grams >= 0
      and foods.has(supply.food)
      and foods.has(supply.ration_food())
  )
    and every id: Text {
      scale.grams_of(@due, id) == due_from(supplies, @owed.rations, id)
    }
}

// Or else its days have no ration.
pub spec fn Recipient.is_due_something(self, foods: Map<Text, Food>) -> Bool {
  @owed.rations.is_empty() or @due.any((id, grams) => grams > 0 and foods.has(id))
}

pub spec fn Recipient.is_shown_by(self, lines: [Line], foods: Map<Text, Food>) -> Bool {
  every id: Text {
    ration_in(lines, id) == (if foods.has(id) { scale.grams_of(@owed.rations, id) } else { 0 })
      and due_in(lines, id) == (if foods.has(id) { scale.grams_of(@due, id) } else { 0 })
  }
}

pub spec fn Recipient.is_source_of(self, line: Line) -> Bool {
  line.ration_grams == scale.grams_of(@owed.rations, line.food)
    and line.due_grams == scale.grams_of(@due, line.food)
    and line.carried_in == scale.grams_of(@owed.carry, line.food)
    and line.short_grams == scale.grams_of(@short, line.food)
}

// What is owed of a food to those of a group who round to a package or more.
pub spec fn to_pack(group: [Recipient], id: Str, package_grams: Int) -> Int {
  group.sum(each => {
    owed = scale.grams_of(each.due, id) + scale.grams_of(each.owed.carry, id)
    if 2 * owed >= package_grams { owed } else { 0 }
  })
}

pub proof fn to_pack_is_packed(
  group: [Recipient],
  owed: [Int],
  id: Str,
  package_grams: PackageGrams,
) {
  claim if owed.size == group.size and every i in 0..group.size {
    owed[i] == scale.grams_of(group[i].due, id) + scale.grams_of(group[i].owed.carry, id)
  } {
    to_pack(group, id, package_grams) == rounding.packed_in(owed, package_grams)
  }
}

// The terms in which each stage of a plan tells the next what it has done.
part of plan

spec fn Recipient.is_served_by(self, supplies: [Supply], foods: Map<Text, Food>) -> Bool {
  supplies.all(
    supply => supply.supplied_grams >= 0
      and foods.has(supply.food)
      and foods.has(supply.ration_food())
  )
    and every id: Text {
      scale.grams_of(@due, id) == due_from(supplies, @owed.rations, id)
    }
}

spec fn Recipient.is_shown_by(self, lines: [Line], foods: Map<Text, Food>) -> Bool {
  every id: Text {
    ration_in(lines, id) == (if foods.has(id) { scale.grams_of(@owed.rations, id) } else { 0 })
      and due_in(lines, id) == (if foods.has(id) { scale.grams_of(@due, id) } else { 0 })
  }
}

spec fn Recipient.is_source_of(self, line: Line) -> Bool {
  line.ration_grams == scale.grams_of(@owed.rations, line.food)
    and line.due_grams == scale.grams_of(@due, line.food)
    and line.carried_in == scale.grams_of(@owed.carry, line.food)
    and line.short_grams == scale.grams_of(@short, line.food)
}

proof fn lines_show_the_cut(
  recipient: Recipient,
  lines: [Line],
  supplies: [Supply],
  foods: Map<Text, Food>,
) {
  require recipient.is_served_by(supplies, foods) and recipient.is_shown_by(lines, foods)
  claim is_cut_as(lines, supplies)
}

// Or else its days have no ration.
spec fn Recipient.is_due_something(self, foods: Map<Text, Food>) -> Bool {
  @owed.rations.is_empty() or @due.any((id, grams) => grams > 0 and foods.has(id))
}

proof fn lines_show_something_due(recipient: Recipient, lines: [Line], foods: Map<Text, Food>) {
  require recipient.is_due_something(foods) and recipient.is_shown_by(lines, foods)
  claim gives_something_for_its_days(lines)
}

// What is owed of a food to those of a group who round to a package or more.
spec fn to_pack(group: [Recipient], id: Str, package_grams: Int) -> Int {
  group.sum(each => {
    owed = scale.grams_of(each.due, id) + scale.grams_of(each.owed.carry, id)
    if 2 * owed >= package_grams { owed } else { 0 }
  })
}

proof fn to_pack_is_packed(group: [Recipient], owed: [Int], id: Str, package_grams: PackageGrams) {
  claim if owed.size == group.size and every i in 0..group.size {
    owed[i] == scale.grams_of(group[i].due, id) + scale.grams_of(group[i].owed.carry, id)
  } {
    to_pack(group, id, package_grams) == rounding.packed_in(owed, package_grams)
  }
}

// The line is less than a whole package short, unless the group is owed more than these `grams`.
spec fn keeps_whole_packages(line: Line, group: [Recipient], grams: Int) -> Bool {
  line.carried_in + line.due_grams < (line.packages + 1) * line.package_grams
    or to_pack(group, line.food, line.package_grams) > grams
}

spec fn grams_fit_packages(
  stock_grams: Amounts,
  stock_packages: Map<Text, Int>,
  foods: Map<Text, Food>,
) -> Bool {
  (every id: Text {
    stock_grams.has(id) == foods.has(id) and stock_packages.has(id) == foods.has(id)
  })
    and every id, food in foods {
      scale.grams_of(stock_grams, id) <= (stock_packages.get(id) else 0) * food.package_grams
    }
}

spec fn has_part_added(was: Recipient, now: Recipient, supply: Supply) -> Bool {
  part = supply.part_for(scale.grams_of(was.owed.rations, supply.ration_food()))
  identical(now, Recipient { ..was, due: now.due }) and every id: Text {
    scale.grams_of(now.due, id)
      == scale.grams_of(was.due, id) + if id == supply.food { part } else { 0 }
  }
}

spec fn has_line_added(was: Recipient, now: Recipient, id: Str) -> Bool {
  identical(now, Recipient { ..was, lines: now.lines })
    and ration_in(now.lines, id) == ration_in(was.lines, id) + scale.grams_of(was.owed.rations, id)
    and due_in(now.lines, id) == due_in(was.lines, id) + scale.grams_of(was.due, id)
    and now.lines.all(line => was.lines.has(line) or was.is_source_of(line))
    and (was.lines.any(line => line.packages < 0) or now.lines.all(line => line.packages >= 0))
    and every other: Text {
      if other != id {
        ration_in(now.lines, other) == ration_in(was.lines, other)
          and due_in(now.lines, other) == due_in(was.lines, other)
          and packages_in(now.lines, other) == packages_in(was.lines, other)
      }
    }
}

// The terms and steps with which a plan's claims follow from those of serving and packing.
part of plan

proof fn lines_show_the_cut(
  recipient: Recipient,
  lines: [Line],
  supplies: [Supply],
  foods: Map<Text, Food>,
) {
  require recipient.is_served_by(supplies, foods) and recipient.is_shown_by(lines, foods)
  claim is_cut_as(lines, supplies)
}

proof fn lines_show_something_due(recipient: Recipient, lines: [Line], foods: Map<Text, Food>) {
  require recipient.is_due_something(foods) and recipient.is_shown_by(lines, foods)
  claim gives_something_for_its_days(lines)
}

// The line is less than a whole package short, unless the group is owed more than these `grams`.
spec fn keeps_whole_packages(line: Line, group: [Recipient], grams: Int) -> Bool {
  line.carried_in + line.due_grams < (line.packages + 1) * line.package_grams
    or to_pack(group, line.food, line.package_grams) > grams
}

spec fn grams_fit_packages(
  stock_grams: Amounts,
  stock_packages: Map<Text, Int>,
  foods: Map<Text, Food>,
) -> Bool {
  (every id: Text {
    stock_grams.has(id) == foods.has(id) and stock_packages.has(id) == foods.has(id)
  })
    and every id, food in foods {
      scale.grams_of(stock_grams, id) <= (stock_packages.get(id) else 0) * food.package_grams
    }
}

spec fn has_line_added(was: Recipient, now: Recipient, id: Str) -> Bool {
  identical(now, Recipient { ..was, lines: now.lines })
    and ration_in(now.lines, id) == ration_in(was.lines, id) + scale.grams_of(was.owed.rations, id)
    and due_in(now.lines, id) == due_in(was.lines, id) + scale.grams_of(was.due, id)
    and now.lines.all(line => was.lines.has(line) or was.is_source_of(line))
    and (was.lines.any(line => line.packages < 0) or now.lines.all(line => line.packages >= 0))
    and every other: Text {
      if other != id {
        ration_in(now.lines, other) == ration_in(was.lines, other)
          and due_in(now.lines, other) == due_in(was.lines, other)
          and packages_in(now.lines, other) == packages_in(was.lines, other)
      }
    }
}

// The terms and steps with which a plan's claims follow from those of serving and packing.
part of plan

proof fn lines_show_the_cut(
  recipient: Recipient,
  lines: [Line],
  supplies: [Supply],
  foods: Map<Text, Food>,
) {
  require recipient.is_served_by(supplies, foods) and recipient.is_shown_by(lines, foods)
  claim is_cut_as(lines, supplies)
}

proof fn lines_show_something_due(recipient: Recipient, lines: [Line], foods: Map<Text, Food>) {
  require recipient.is_due_something(foods) and recipient.is_shown_by(lines, foods)
  claim gives_something_for_its_days(lines)
}

spec fn grams_fit_packages(
  stock_grams: Amounts,
  stock_packages: Map<Text, Int>,
  foods: Map<Text, Food>,
) -> Bool {
  (every id: Text {
    stock_grams.has(id) == foods.has(id) and stock_packages.has(id) == foods.has(id)
  })
    and every id, food in foods {
      scale.grams_of(stock_grams, id) <= (stock_packages.get(id) else 0) * food.package_grams
    }
}

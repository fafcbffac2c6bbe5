// The terms in which a late parcel is said to fit the stock and its group's cuts.
part of late_parcel

spec fn free_packages(state: State, id: Text) -> Int {
  food = state.foods.row(id) else return 0
  food.in_stock - food.reserved
}

// Whether a line is short of just what its group's cut of that food calls for, if there is one.
spec fn fits_its_cut(cuts: Cuts, line: Line) -> Bool {
  cut = cuts.get(line.food) else return true
  line.short_grams == cut.part_of(line.ration_grams)
}

spec fn is_no_deeper_than(cuts: Cuts, line: Line) -> Bool {
  line.ration_grams == 0
    or (line.ration_grams > 0
      and cuts.get(line.food) is some(cut)
      and line.short_grams is some(short)
      and cut.short * line.ration_grams <= short * cut.ration)
}

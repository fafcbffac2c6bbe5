// The cuts that a priority group's parcels have taken, which a late parcel has to take too.
import ./parcel { Line }
import ./shortage
import ./state { State }

// Of every `ration` grams, `short` go unmet.
pub data Cut { short: Int, ration: Int } where 0 <= short <= ration and ration >= 1

// By food.
pub type Cuts = Map<Text, Cut>

pub fn Cut.short_of(self, ration: Int) -> Int {
  if @short == 0 { 0 } else { shortage.short_grams(ration, @short, @ration) }
}

fn Cut.is_at_most(self, other: Cut) -> Bool {
  i128(@short) * other.ration <= i128(other.short) * @ration
}

// Each parcel's shortfall was rounded up, so the smallest of their fractions is one that fits them
// all. The plan's groups can't tell, since they have no late parcels, nor the substitutes' rates.
pub fn of_group(state: State, number: Int, priority: Int) -> Cuts {
  var cuts = Cuts()
  for row in state.parcels.all().under(number) {
    parcel = row.value()
    if parcel.priority != priority { continue }
    for line in parcel.lines {
      if line.ration_grams == 0 { continue }
      short = line.short_grams else panic("a distribution that kept its rations has shortfalls")
      cut = Cut { short, ration: line.ration_grams }
      if cuts.get(line.food) is some(least) and least.is_at_most(cut) { continue }
      cuts[line.food] = cut
    }
  }

  cuts
}

// Whether a line is short of just what its group's cut of that food calls for, if there is one.
pub fn fits(cuts: Cuts, line: Line) -> Bool {
  cut = cuts.get(line.food) else return true
  line.short_grams == cut.short_of(line.ration_grams)
}

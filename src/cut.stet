// The cuts that a priority group's parcels have taken, which a late parcel has to take too.
import ./parcel { Line }
import ./shortage
import ./state { State }

// Of every `ration` grams, `short` go unmet.
pub data Cut { short: Int, ration: Int } where 0 <= short <= ration and ration >= 1

// By food.
pub type Cuts = Map<Text, Cut>

// Its fraction of a ration, rounded up to the gram.
pub spec fn Cut.part_of(self, ration: Int) -> Int { (ration * @short).ceil_div(@ration) }

pub fn Cut.short_of(self, ration: Int) -> Int {
  claim result == @part_of(ration)

  if @short == 0 { 0 } else { shortage.short_grams(ration, @short, @ration) }
}

fn Cut.is_at_most(self, other: Cut) -> Bool {
  i128(@short) * other.ration <= i128(other.short) * @ration
}

// Each parcel's shortfall was rounded up, so the smallest of their fractions is one that fits them
// all. The plan's groups can't tell, since they have no late parcels, nor the substitutes' rates.
pub fn of_group(state: State, number: Int, priority: Int) -> Cuts {
  // No parcel of the group has a smaller fraction of any ration unmet.
  claim every household: Text {
    if state.parcels.row((number, household)) is some(parcel) and parcel.priority == priority {
      parcel.lines.all(line => is_no_deeper_than(result, line))
    }
  }

  var cuts = Cuts()
  for row in state.parcels.all().under(number) {
    invariant every household: Text {
      if state.parcels.row((number, household)) is some(done)
          and done.priority == priority
          and not _rest.rows_left().has((number, household)) {
        done.lines.all(line => is_no_deeper_than(cuts, line))
      }
    }

    parcel = row.value()
    if parcel.priority == priority { lower_to(edit cuts, parcel.lines) }
  }

  cuts
}

spec fn is_no_deeper_than(cuts: Cuts, line: Line) -> Bool {
  line.ration_grams == 0
    or (line.ration_grams > 0
      and cuts.get(line.food) is some(cut)
      and line.short_grams is some(short)
      and cut.short * line.ration_grams <= short * cut.ration)
}

fn lower_to(edit cuts: Cuts, lines: [Line]) {
  claim lines.all(line => is_no_deeper_than(cuts, line))
  claim every line: Line {
    if is_no_deeper_than(old cuts, line) { is_no_deeper_than(cuts, line) }
  }

  for line in lines {
    if line.ration_grams == 0 { continue }
    short = line.short_grams else panic("a distribution that kept its rations has shortfalls")
    cut = Cut { short, ration: line.ration_grams }
    if cuts.get(line.food) is some(least) and least.is_at_most(cut) { continue }
    cuts[line.food] = cut
  }
}

// Whether a line is short of just what its group's cut of that food calls for, if there is one.
pub spec fn fits(cuts: Cuts, line: Line) -> Bool {
  cut = cuts.get(line.food) else return true
  line.short_grams == cut.part_of(line.ration_grams)
}

// What people are still short of after a cut. It's kept by person, so it follows them when they
// move, but not in their row, which every distribution reads.
import ./days { Period }
import ./parcel { Parcel }
import ./scale { Amounts }
import ./state { State }

// One person's, from one distribution. It's removed once it's settled.
pub data Shortfall {
  periods: List<Period>,  // the days that the distribution covered for them
  grams: Amounts,         // with no zeros
}

// Records what a parcel leaves its people short of, as it's handed over.
pub fn record(edit state: State, number: Int, parcel: Parcel) {
  if not parcel.lines.any(line => line.short_grams is some(grams) and grams > 0) { return }

  picked = state.picked_scales.get(number) else panic("a distribution keeps its scales")
  rations = parcel.shares.map(share => share.rations(picked.schedule))
  set(edit state, number, parcel, parcel.shortfalls(rations))
}

// Gives each of the parcel's people their `shortfalls` from distribution `number`.
fn set(edit state: State, number: Int, parcel: Parcel, take shortfalls: List<Amounts>) {
  var change = Amounts()
  for at, grams in take shortfalls {
    share = parcel.shares[at]
    if grams.is_empty() { continue }
    scale.add(edit change, grams)
    state.shortfalls.put((share.person, number), Shortfall { periods: share.periods, grams })
  }

  for food, grams in change {
    total = (state.short_totals.get((number, food)) else 0) + grams
    state.short_totals.put((number, food), total)
  }
}

// What the people of a distribution are still short of between them.
pub fn total(state: State, number: Int) -> Amounts {
  totals = state.short_totals.all().under(number).to_list()
  Map.of(totals, (((_, food), grams)) => (food, grams))
}

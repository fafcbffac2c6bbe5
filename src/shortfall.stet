// What people are still short of after a cut. It's kept by person, so it follows them when they
// move, but not in their row, which every distribution reads.
import ./days { Period }
import ./entitlement { Share }
import ./parcel { Parcel }
import ./scale { Amounts }
import ./state { State }

// One person's, from one distribution. It's removed once it's settled.
pub data Shortfall {
  periods: List<Period>,  // the days that the distribution covered for them
  grams: Amounts,         // with no zeros
}

// Records what a parcel leaves its people short of, as it's handed over. A top-up's shortfalls take
// the place of those that it counted, which nothing else can change while it's open.
pub fn record(edit state: State, number: Int, parcel: Parcel) {
  if state.top_up_of(number) is some(original) {
    counted = remove(edit state, original, parcel.shares)
    add(edit state, original, parcel.shares, parcel.shortfalls(counted))
  } else if parcel.lines.any(line => line.short_grams is some(grams) and grams > 0) {
    picked = state.picked_scales.get(number) else panic("a distribution keeps its scales")
    rations = parcel.shares.map(share => share.rations(picked.schedule))
    add(edit state, number, parcel.shares, parcel.shortfalls(rations))
  }
}

fn add(edit state: State, number: Int, shares: [Share], shortfalls: [Amounts]) {
  for at, share in shares {
    grams = shortfalls[at]
    if grams.is_empty() { continue }

    // With a late parcel, they may already be short for earlier days of this distribution.
    key = (share.person, number)
    var shortfall = Shortfall { periods: share.periods, grams }
    if state.shortfalls.get(key) is some(earlier) {
      shortfall.periods = earlier.periods + share.periods
      scale.add(edit shortfall.grams, earlier.grams)
    }

    state.shortfalls.put(key, shortfall)
  }

  change_totals(edit state, number, shortfalls, sign: 1)
}

// Returns what each of them was short of.
fn remove(edit state: State, number: Int, shares: [Share]) -> List<Amounts> {
  var removed = List<Amounts>()
  for share in shares {
    key = (share.person, number)
    shortfall = state.shortfalls.get(key) else panic("a top-up lists only people who are short")
    removed.push(shortfall.grams)
    state.shortfalls.remove(key)
  }

  change_totals(edit state, number, removed, sign: -1)
  removed
}

fn change_totals(edit state: State, number: Int, shortfalls: [Amounts], sign: Int) {
  var change = Amounts()
  for grams in shortfalls { scale.add(edit change, grams) }

  for food, grams in change {
    key = (number, food)
    remaining = (state.short_totals.get(key) else 0) + sign * grams
    if remaining == 0 {
      state.short_totals.remove(key)
    } else {
      state.short_totals.put(key, remaining)
    }
  }
}

// What the people of a distribution are still short of between them.
pub fn total(state: State, number: Int) -> Amounts {
  totals = state.short_totals.all().under(number).to_list()
  Map.of(totals, (((_, food), grams)) => (food, grams))
}

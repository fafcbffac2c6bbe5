// The checks that run after every change, whichever route made it. They compare the data before and
// after, and don't share the arithmetic of the code that they check.
import server/saved_state { Tx }
import ./days
import ./distribution { Distribution }
import ./entitlement { Share }
import ./food { Food }
import ./parcel { Parcel }
import ./person { Person }
import ./plan { Summary }
import ./shortfall { Shortfall }
import ./state { max_members, State }

pub fn is_everyone_housed(before: State, after: State) -> Bool {
  after.people.all_new_values(before.people, row => row.household, id => after.households.has(id))
    and after.households.all_changes(before.households, (id, _, _) => after.households.has(id))
}

// A distribution opens when none is open. Then its totals can change while it's open, and it
// closes.
pub fn opens_one_at_a_time(before: State, after: State) -> Bool {
  was_open = before.open_distribution()
  next = before.distributions.size() + 1
  after.distributions.all_changes(before.distributions, (number, was, now) => match (was, now) {
    (none, some(opened)) => was_open is none and number == next and opened.is_open
    (some(opened), some(changed)) => changed == Distribution { ..opened, is_open: false }
      or (opened.is_open and differs_only_in_totals(opened, changed))
    (_, none) => false
  })
}

fn differs_only_in_totals(was: Distribution, now: Distribution) -> Bool {
  summary = Summary { ..was.summary, parcels: now.summary.parcels, packages: now.summary.packages }
  now == Distribution { ..was, summary }
}

// A parcel is picked as its distribution opens, or is added to an open one that isn't a top-up.
// Then the only change to it is its hand-over.
pub fn changes_parcels_once(before: State, after: State) -> Bool {
  (was_open, now_open) = (before.open_distribution(), after.open_distribution())
  after.parcels.all_changes(before.parcels, ((number, _), was, now) => match (was, now) {
    (none, some(picked)) => now_open == number
      and picked.hand_over is none
      and (was_open is none or (was_open == number and before.top_up_of(number) is none))
    (some(picked), some(given)) => was_open == number
      and picked == Parcel { ..given, hand_over: none }
    (_, none) => false
  })
}

// A day that became uncovered again would be given a second ration.
pub fn keeps_days_covered(before: State, after: State) -> Bool {
  after.people.all_changes(before.people, (_, was, now) => {
    through = was?.covered_through else return true
    now?.covered_through is some(day) and day >= through
  })
}

// Checks the rules that aren't proved, each by its own function below. `State.rules` has those
// above, which are proved. If a change breaks several, the first is the one that's reported.
pub fn check_change(before: State, after: State, edit tx: Tx) {
  // A new table won't compile until it's listed here.
  State {
    households: _,
    people: _,
    foods: _,
    scales: _,
    distributions: _,
    parcels: _,
    picked_scales: _,
    shortfalls: _,
    short_totals: _,
    people_removed: _,
  } = after

  tx.guard_rule(
    "a household has room",
    has_room(before, after),
    message: "A household can't have over 10,000 members.",
  )

  tx.guard_rule("a new departure replaces no last day", keeps_last_days(before, after))

  parcels = parcel_changes(before, after)
  tx.guard_rule(
    "a hand-over covers its days, which weren't covered before",
    covers_its_days(parcels, before, after),
  )

  tx.guard_rule("a hand-over skips no owed day", skips_no_owed_day(parcels, before, after))
  tx.guard_rule("a top-up covers no days", top_up_covers_no_days(parcels, before, after))
  tx.guard_rule(
    "what is due either leaves the warehouse or is carried forward",
    gives_or_carries_what_is_due(parcels, before, after),
  )

  tx.guard_rule(
    "the stock that is set aside is what the waiting parcels hold",
    reserves_what_is_waiting(parcels, before, after),
  )

  tx.guard_rule(
    "a picking list's totals are those of its parcels",
    counts_what_is_picked(parcels, before, after),
  )

  tx.guard_rule(
    "only a hand-over changes covered days or carry",
    keeps_other_balances(parcels, before, after),
  )

  tx.guard_rule(
    "a distribution keeps the rations that it was picked by",
    keeps_picked_scales(before, after),
  )

  tx.guard_rule(
    "a receipt shows the shortfalls that its people had before and have after",
    shows_its_shortfalls(parcels, before, after),
  )

  tx.guard_rule(
    "only a hand-over changes a shortfall, which never grows for the same days",
    changes_shortfalls_by_hand_over(parcels, before, after),
  )

  tx.guard_rule(
    "a distribution's total shortfall is its people's",
    totals_shortfalls(before, after),
  )
  tx.guard_rule(
    "rations keep their first day",
    keeps_first_ration_day(before, after),
    message: "The day on which rations began can't change once food is being handed out.",
  )
}

// A number for each food. It keeps no zeros, so two are equal if they agree on every food.
type Tally { by_food: Map<Text, Int> = Map() }

fn Tally.add(edit self, food: Str, amount: Int) {
  edit total = @by_food.get_or_insert(food, 0)
  total += amount
  if total == 0 { _ = @by_food.swap_remove(food) }
}

// What one change did to parcels, which most of the rules compare with what it did elsewhere.
data ParcelChanges {
  picked: Int = 0,
  packages_picked: Tally = Tally {},
  handed_over: List<Parcel> = [],
  served: Set<Text> = Set(),  // the people on those that were handed over
  is_top_up: Bool,            // whether the distribution that was open is one
}

fn parcel_changes(before: State, after: State) -> ParcelChanges {
  // Only the open distribution's parcels can be handed over.
  is_top_up = before.open_distribution() is some(number) and before.top_up_of(number) is not none
  var changes = ParcelChanges { is_top_up }
  _ = after.parcels.all_changes(before.parcels, (_, _, now) => {
    parcel = now else return true
    if parcel.hand_over is none {
      changes.picked += 1
      for line in parcel.lines { changes.packages_picked.add(line.food, line.packages) }
    } else {
      changes.served.extend(parcel.people())
      changes.handed_over.push(parcel)
    }

    true
  })

  changes
}

fn ParcelChanges.all_shares(self, holds: fn(Share) -> Bool) -> Bool {
  @handed_over.all(parcel => parcel.shares.all(share => holds(share)))
}

fn has_room(before: State, after: State) -> Bool {
  after.people.all_new_values(
    before.people,
    row => row.household,
    id => { after.people.count_by(it => it.household, id) <= max_members },
  )
}

// A change may record new departures or correct old ones, but not both.
fn keeps_last_days(before: State, after: State) -> Bool {
  var has_new = false, has_replaced = false
  after.people.all_changes(before.people, (_, was, now) => {
    (some(a), some(b)) = (was, now) else return true
    if a.stays.size == b.stays.size and a.last_day_here() != b.last_day_here() {
      if a.last_day_here() == days.no_end { has_new = true } else { has_replaced = true }
    }

    not (has_new and has_replaced)
  })
}

fn covers_its_days(parcels: ParcelChanges, before: State, after: State) -> Bool {
  listed = parcels.handed_over.sum(parcel => parcel.shares.size + parcel.leavers.size)
  lists_nobody_twice = parcels.served.size == listed
  lists_nobody_twice
    and (parcels.is_top_up or parcels.all_shares(share => covers_new_days(share, before, after)))
}

fn covers_new_days(share: Share, before: State, after: State) -> Bool {
  var through = before.people.get(share.person)?.covered_through
  for period in share.periods {
    if through is some(day) and period.first <= day { return false }
    through = period.last
  }

  not share.periods.is_empty() and after.people.get(share.person)?.covered_through == through
}

fn skips_no_owed_day(parcels: ParcelChanges, before: State, after: State) -> Bool {
  parcels.is_top_up or parcels.all_shares(share => skips_no_day(share, before, after))
}

// Every day up to a person's `covered_through` counts as covered. So each day here that it moved
// past has to be in the parcel.
fn skips_no_day(share: Share, before: State, after: State) -> Bool {
  was = before.people.get(share.person) else return false
  now = after.people.get(share.person) else return false
  began = before.first_ration_day() else return false
  from = if was.covered_through is some(day) { max(began, day + 1) } else { began }
  through = now.covered_through else return false
  now.stays.all(stay => {
    var unfed: Int = max(stay.first, from)
    for period in share.periods {
      if period.first <= unfed <= period.last { unfed = period.last + 1 }
    }

    unfed > min(stay.last, through)
  })
}

fn top_up_covers_no_days(parcels: ParcelChanges, before: State, after: State) -> Bool {
  not parcels.is_top_up
    or after.people.all_changes(
      before.people,
      (_, was, now) => was?.covered_through == now?.covered_through,
    )
}

fn gives_or_carries_what_is_due(parcels: ParcelChanges, before: State, after: State) -> Bool {
  parcels.handed_over.is_empty()
    or (parcels.handed_over.all(parcel => carries_what_it_shows(parcel, before, after))
      and takes_out_what_is_given(parcels.handed_over, before, after))
}

// A hand-over replaces each person's whole carry, so this also covers the foods that have no line.
fn carries_what_it_shows(parcel: Parcel, before: State, after: State) -> Bool {
  var carried_in = Tally {}, carried_out = Tally {}
  for line in parcel.lines {
    carried_in.add(line.food, line.carried_in)
    given = line.packages * line.package_grams
    carried_out.add(line.food, line.carried_in + line.due_grams - given)
  }

  ids = parcel.people()
  Set.of(parcel.lines.map(line => line.food)).size == parcel.lines.size
    and total_carry(before, ids) == carried_in
    and total_carry(after, ids) == carried_out
}

fn total_carry(state: State, ids: [Text]) -> Tally {
  var total = Tally {}
  for (_, person) in state.people.get_all(ids) {
    for food, grams in person.carry { total.add(food, grams) }
  }

  total
}

fn takes_out_what_is_given(parcels: [Parcel], before: State, after: State) -> Bool {
  var change = Tally {}
  for parcel in parcels {
    for line in parcel.lines { change.add(line.food, -line.packages * line.package_grams) }
  }

  change_in_foods(before, after, food => food.in_stock * food.package_grams) == change
}

// A food can't have more set aside than it has in stock, so this keeps every waiting parcel filled.
// It compares how far each side moved, so that a hand-over needn't read the other parcels.
fn reserves_what_is_waiting(parcels: ParcelChanges, before: State, after: State) -> Bool {
  if before.open_distribution() is not none and after.open_distribution() is none {
    return after.foods.all().values().all(food => food.reserved == 0)
  }

  var change = copy parcels.packages_picked
  for parcel in parcels.handed_over {
    for line in parcel.lines { change.add(line.food, -line.packages) }
  }

  change_in_foods(before, after, food => food.reserved) == change
}

fn change_in_foods(before: State, after: State, amount: fn(Food) -> Int) -> Tally {
  var change = Tally {}
  _ = after.foods.all_changes(before.foods, (id, was, now) => {
    if was is some(food) { change.add(id, -amount(food)) }
    if now is some(food) { change.add(id, amount(food)) }
    true
  })

  change
}

// Only the open distribution can get parcels, or have its totals changed.
fn counts_what_is_picked(parcels: ParcelChanges, before: State, after: State) -> Bool {
  var counted = 0
  has_packages = after.distributions.all_changes(before.distributions, (_, was, now) => {
    counted += (now?.summary.parcels else 0) - (was?.summary.parcels else 0)
    var total = copy parcels.packages_picked
    for food, earlier in (was?.summary.packages else Map()) { total.add(food, earlier) }
    now?.summary.packages == total.by_food
  })

  has_packages and counted == parcels.picked
}

// A person's balance is their covered days and their carry.
fn keeps_other_balances(parcels: ParcelChanges, before: State, after: State) -> Bool {
  after.people.all_changes(before.people, (id, was, now) => {
    parcels.served.has(id) or has_same_balance(was, now)
  })
}

// Someone who is added or removed has to have no covered days and no carry.
fn has_same_balance(was: Person?, now: Person?) -> Bool {
  match (was, now) {
    (some(a), some(b)) => a.covered_through == b.covered_through and a.carry == b.carry
    (some(only), none) | (none, some(only)) =>
      only.covered_through is none and only.carry.is_empty()
    (none, none) => true
  }
}

fn keeps_picked_scales(before: State, after: State) -> Bool {
  after.picked_scales.all_changes(before.picked_scales, (_, was, now) => {
    was is none and now?.schedule == after.schedule()
  })
}

// An ordinary parcel adds to what its people were short of, and a top-up replaces it.
fn shows_its_shortfalls(parcels: ParcelChanges, before: State, after: State) -> Bool {
  parcels.handed_over.all(parcel => {
    keys = shortfall_keys(parcel, after)
    had = total_short(before, keys)
    var ration = Tally {}, left_short = if parcels.is_top_up { Tally {} } else { copy had }
    for line in parcel.lines {
      ration.add(line.food, line.ration_grams)
      if line.short_grams is some(grams) { left_short.add(line.food, grams) }
    }

    (not parcels.is_top_up or had == ration) and total_short(after, keys) == left_short
  })
}

// The shortfalls that handing this parcel over may change, by person and distribution.
fn shortfall_keys(parcel: Parcel, state: State) -> List<(Text, Int)> {
  latest = state.distributions.size()  // Only the latest can be open.
  original = state.top_up_of(latest) else latest
  parcel.shares.map(share => (share.person, original))
}

fn total_short(state: State, keys: [(Text, Int)]) -> Tally {
  var total = Tally {}
  for (_, shortfall) in state.shortfalls.get_all(keys) {
    for food, grams in shortfall.grams { total.add(food, grams) }
  }

  total
}

fn changes_shortfalls_by_hand_over(parcels: ParcelChanges, before: State, after: State) -> Bool {
  listed = Set.of(parcels.handed_over.flat_map(parcel => shortfall_keys(parcel, after)))
  latest = after.distributions.size()
  after.shortfalls.all_changes(before.shortfalls, (key, was, now) => {
    listed.has(key)
      and if key.1 == latest { only_adds_days(was, now) } else { never_grows(was, now) }
  })
}

fn only_adds_days(was: Shortfall?, now: Shortfall?) -> Bool {
  earlier = was else return true
  later = now else return false
  later.periods.size > earlier.periods.size
    and later.periods.first_items(earlier.periods.size) == earlier.periods
    and earlier.grams.all((food, grams) => grams <= (later.grams.get(food) else 0))
}

fn never_grows(was: Shortfall?, now: Shortfall?) -> Bool {
  (some(earlier), some(later)) = (was, now) else return true
  later.periods == earlier.periods
    and later.grams.all((food, grams) => grams <= (earlier.grams.get(food) else 0))
}

// Each distribution's total of each food moves by as much as its people's shortfalls do.
fn totals_shortfalls(before: State, after: State) -> Bool {
  var unmatched = Map<(Int, Text), Int>()
  _ = after.shortfalls.all_changes(before.shortfalls, (key, was, now) => {
    for food, grams in (was?.grams else Map()) {
      unmatched.get_or_insert((key.1, food), 0) -= grams
    }

    for food, grams in (now?.grams else Map()) {
      unmatched.get_or_insert((key.1, food), 0) += grams
    }

    true
  })

  _ = after.short_totals.all_changes(before.short_totals, (key, was, now) => {
    unmatched.get_or_insert(key, 0) -= (now else 0) - (was else 0)
    true
  })

  unmatched.all((_, grams) => grams == 0)
}

// A person's `covered_through` stands for every day since rations began. An earlier start would
// add days that count as covered, and a later one would drop days that are owed.
fn keeps_first_ration_day(before: State, after: State) -> Bool {
  after.first_ration_day() == before.first_ration_day() or not before.has_issued_days()
}

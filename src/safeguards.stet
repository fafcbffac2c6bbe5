// The checks that run after every change, whichever route made it. They compare the data before and
// after, and don't share the arithmetic of the code that they check.
import server/saved_state { Tx }
import ./days
import ./distribution { Distribution }
import ./entitlement { Share }
import ./food { Food }
import ./parcel { Parcel }
import ./person { Person }
import ./plan { Summary }
import ./shortfall { Shortfall }
import ./state { max_members, State }

pub fn is_everyone_housed(before: State, after: State) -> Bool {
  after.people.all_new_values(before.people, row => row.household, id => after.households.has(id))
    and after.households.all_changes(before.households, (id, _, _) => after.households.has(id))
}

// A distribution opens when none is open. Then its totals can change while it's open, and it
// closes.
pub fn opens_one_at_a_time(before: State, after: State) -> Bool {
  was_open = before.open_distribution()
  next = before.distributions.size() + 1
  after.distributions.all_changes(before.distributions, (number, was, now) => match (was, now) {
    (none, some(opened)) => was_open is none and number == next and opened.is_open
    (some(opened), some(changed)) => changed == Distribution { ..opened, is_open: false }
      or (opened.is_open and differs_only_in_totals(opened, changed))
    (_, none) => false
  })
}

fn differs_only_in_totals(was: Distribution, now: Distribution) -> Bool {
  summary = Summary { ..was.summary, parcels: now.summary.parcels, packages: now.summary.packages }
  now == Distribution { ..was, summary }
}

// A parcel is picked as its distribution opens, or is added to an open one that isn't a top-up.
// Then the only change to it is its hand-over.
pub fn changes_parcels_once(before: State, after: State) -> Bool {
  (was_open, now_open) = (before.open_distribution(), after.open_distribution())
  after.parcels.all_changes(before.parcels, ((number, _), was, now) => match (was, now) {
    (none, some(picked)) => now_open == number
      and picked.hand_over is none
      and (was_open is none or (was_open == number and before.top_up_of(number) is none))
    (some(picked), some(given)) => was_open == number
      and picked == Parcel { ..given, hand_over: none }
    (_, none) => false
  })
}

// A day that became uncovered again would be given a second ration.
pub fn keeps_days_covered(before: State, after: State) -> Bool {
  after.people.all_changes(before.people, (_, was, now) => {
    through = was?.covered_through else return true
    now?.covered_through is some(day) and day >= through
  })
}

// A number for each food. It keeps no zeros, so two are equal if they agree on every food.
type Tally { by_food: Map<Text, Int> = Map() }

fn Tally.add(edit self, food: Str, amount: Int) {
  edit total = @by_food.get_or_insert(food, 0)
  total += amount
  if total == 0 { _ = @by_food.swap_remove(food) }
}

// Checks the rules that aren't proved. `State.rules` also checks those above.
pub fn check_change(before: State, after: State, edit tx: Tx) {
  // A new table won't compile until it's listed here.
  State {
    households: _,
    people,
    foods: _,
    scales: _,
    distributions: _,
    parcels,
    picked_scales: _,
    shortfalls: _,
    short_totals: _,
    people_removed: _,
  } = after

  has_room = people.all_new_values(
    before.people,
    row => row.household,
    id => { people.count_by(it => it.household, id) <= max_members },
  )

  tx.guard_rule(
    "a household has room",
    has_room,
    message: "A household can't have over 10,000 members.",
  )

  tx.guard_rule("a new departure replaces no last day", keeps_last_days(before, after))

  var handed_over = List<Parcel>(), packages_picked = Tally {}, parcels_picked = 0
  _ = parcels.all_changes(before.parcels, (_, _, now) => {
    parcel = now else return true
    if parcel.hand_over is none {
      parcels_picked += 1
      for line in parcel.lines { packages_picked.add(line.food, line.packages) }
    } else {
      handed_over.push(parcel)
    }

    true
  })

  shares = handed_over.flat_map(parcel => parcel.shares)
  listed = handed_over.flat_map(parcel => parcel.people())
  served = Set.of(listed)

  // Only the open distribution's parcels can be handed over.
  is_top_up = before.open_distribution() is some(number) and before.top_up_of(number) is not none
  covers_its_days = served.size == listed.size
    and (is_top_up or shares.all(share => covers_new_days(share, before, after)))
  tx.guard_rule("a hand-over covers its days, which weren't covered before", covers_its_days)
  tx.guard_rule(
    "a hand-over skips no owed day",
    is_top_up or shares.all(share => skips_no_day(share, before, after)),
  )

  tx.guard_rule(
    "a top-up covers no days",
    not is_top_up
      or people.all_changes(
        before.people,
        (_, was, now) => was?.covered_through == now?.covered_through,
      ),
  )

  adds_up = handed_over.all(parcel => carries_what_it_shows(parcel, before, after))
    and (handed_over.is_empty() or takes_out_what_is_given(handed_over, before, after))
  tx.guard_rule("what is due either leaves the warehouse or is carried forward", adds_up)

  tx.guard_rule(
    "the stock that is set aside is what the waiting parcels hold",
    reserves_what_is_waiting(packages_picked, handed_over, before, after),
  )

  has_true_totals = counts_what_is_picked(parcels_picked, packages_picked, before, after)
  tx.guard_rule("a picking list's totals are those of its parcels", has_true_totals)

  only_by_parcel = people.all_changes(before.people, (id, was, now) => {
    served.has(id) or has_same_balance(was, now)
  })

  tx.guard_rule("only a hand-over changes covered days or carry", only_by_parcel)
  check_shortfalls(handed_over, before, after, edit tx)

  // A person's `covered_through` stands for every day since rations began. An earlier start would
  // add days that count as covered, and a later one would drop days that are owed.
  keeps_start =
    after.first_ration_day() == before.first_ration_day() or not before.has_issued_days()
  tx.guard_rule(
    "rations keep their first day",
    keeps_start,
    message: "The day on which rations began can't change once food is being handed out.",
  )
}

// A change may record new departures or correct old ones, but not both.
fn keeps_last_days(before: State, after: State) -> Bool {
  var has_new = false, has_replaced = false
  after.people.all_changes(before.people, (_, was, now) => {
    (some(a), some(b)) = (was, now) else return true
    if a.stays.size == b.stays.size and a.last_day_here() != b.last_day_here() {
      if a.last_day_here() == days.last_day { has_new = true } else { has_replaced = true }
    }

    not (has_new and has_replaced)
  })
}

fn check_shortfalls(handed_over: [Parcel], before: State, after: State, edit tx: Tx) {
  keeps_scales = after.picked_scales.all_changes(before.picked_scales, (_, was, now) => {
    was is none and now?.schedule == after.schedule()
  })

  tx.guard_rule("a distribution keeps the rations that it was picked by", keeps_scales)

  var listed = Set<(Text, Int)>()
  number = after.distributions.size()  // Only the latest can be open.
  for parcel in handed_over {
    original = after.top_up_of(number) else number
    keys = parcel.shares.map(share => (share.person, original))
    listed.extend(keys)

    // An ordinary parcel adds to what its people were short of, and a top-up replaces it.
    had = total_short(before, keys)
    var ration = Tally {}, left_short = if original == number { copy had } else { Tally {} }
    for line in parcel.lines {
      ration.add(line.food, line.ration_grams)
      if line.short_grams is some(grams) { left_short.add(line.food, grams) }
    }

    tx.guard_rule(
      "a receipt shows the shortfalls that its people had before and have after",
      (original == number or had == ration) and total_short(after, keys) == left_short,
    )
  }

  var unmatched = Map<(Int, Text), Int>()
  only_by_parcel = after.shortfalls.all_changes(before.shortfalls, (key, was, now) => {
    for food, grams in (was?.grams else Map()) {
      unmatched.get_or_insert((key.1, food), 0) -= grams
    }

    for food, grams in (now?.grams else Map()) {
      unmatched.get_or_insert((key.1, food), 0) += grams
    }

    listed.has(key)
      and if key.1 == number { only_adds_days(was, now) } else { never_grows(was, now) }
  })

  tx.guard_rule(
    "only a hand-over changes a shortfall, which never grows for the same days",
    only_by_parcel,
  )

  _ = after.short_totals.all_changes(before.short_totals, (key, was, now) => {
    unmatched.get_or_insert(key, 0) -= (now else 0) - (was else 0)
    true
  })

  tx.guard_rule(
    "a distribution's total shortfall is its people's",
    unmatched.all((_, grams) => grams == 0),
  )
}

fn total_short(state: State, keys: [(Text, Int)]) -> Tally {
  var total = Tally {}
  for (_, shortfall) in state.shortfalls.get_all(keys) {
    for food, grams in shortfall.grams { total.add(food, grams) }
  }

  total
}

fn never_grows(was: Shortfall?, now: Shortfall?) -> Bool {
  (some(earlier), some(later)) = (was, now) else return true
  later.periods == earlier.periods
    and later.grams.all((food, grams) => grams <= (earlier.grams.get(food) else 0))
}

fn only_adds_days(was: Shortfall?, now: Shortfall?) -> Bool {
  earlier = was else return true
  later = now else return false
  later.periods.size > earlier.periods.size
    and later.periods.first_items(earlier.periods.size) == earlier.periods
    and earlier.grams.all((food, grams) => grams <= (later.grams.get(food) else 0))
}

fn covers_new_days(share: Share, before: State, after: State) -> Bool {
  var through = before.people.get(share.person)?.covered_through
  for period in share.periods {
    if through is some(day) and period.first <= day { return false }
    through = period.last
  }

  not share.periods.is_empty() and after.people.get(share.person)?.covered_through == through
}

// Every day up to a person's `covered_through` counts as covered. So each day here that it moved
// past has to be in the parcel.
fn skips_no_day(share: Share, before: State, after: State) -> Bool {
  was = before.people.get(share.person) else return false
  now = after.people.get(share.person) else return false
  began = before.first_ration_day() else return false
  from = if was.covered_through is some(day) { max(began, day + 1) } else { began }
  through = now.covered_through else return false
  now.stays.all(stay => {
    var unfed: Int = max(stay.first, from)
    for period in share.periods {
      if period.first <= unfed <= period.last { unfed = period.last + 1 }
    }

    unfed > min(stay.last, through)
  })
}

// A hand-over replaces each person's whole carry, so this also covers the foods that have no line.
fn carries_what_it_shows(parcel: Parcel, before: State, after: State) -> Bool {
  var carried_in = Tally {}, carried_out = Tally {}
  for line in parcel.lines {
    carried_in.add(line.food, line.carried_in)
    given = line.packages * line.package_grams
    carried_out.add(line.food, line.carried_in + line.due_grams - given)
  }

  ids = parcel.people()
  Set.of(parcel.lines.map(line => line.food)).size == parcel.lines.size
    and total_carry(before, ids) == carried_in
    and total_carry(after, ids) == carried_out
}

fn total_carry(state: State, ids: [Text]) -> Tally {
  var total = Tally {}
  for (_, person) in state.people.get_all(ids) {
    for food, grams in person.carry { total.add(food, grams) }
  }

  total
}

fn takes_out_what_is_given(parcels: [Parcel], before: State, after: State) -> Bool {
  var change = Tally {}
  for parcel in parcels {
    for line in parcel.lines { change.add(line.food, -line.packages * line.package_grams) }
  }

  change_in_foods(before, after, food => food.in_stock * food.package_grams) == change
}

// A food can't have more set aside than it has in stock, so this keeps every waiting parcel filled.
// It compares how far each side moved, so that a hand-over needn't read the other parcels.
fn reserves_what_is_waiting(
  picked: Tally,
  handed_over: [Parcel],
  before: State,
  after: State,
) -> Bool {
  if before.open_distribution() is not none and after.open_distribution() is none {
    return after.foods.all().values().all(food => food.reserved == 0)
  }

  var change = copy picked
  for parcel in handed_over {
    for line in parcel.lines { change.add(line.food, -line.packages) }
  }

  change_in_foods(before, after, food => food.reserved) == change
}

// Only the open distribution can get parcels, or have its totals changed.
fn counts_what_is_picked(parcels: Int, packages: Tally, before: State, after: State) -> Bool {
  var counted = 0
  has_packages = after.distributions.all_changes(before.distributions, (_, was, now) => {
    counted += (now?.summary.parcels else 0) - (was?.summary.parcels else 0)
    var total = copy packages
    for food, earlier in (was?.summary.packages else Map()) { total.add(food, earlier) }
    now?.summary.packages == total.by_food
  })

  has_packages and counted == parcels
}

fn change_in_foods(before: State, after: State, amount: fn(Food) -> Int) -> Tally {
  var change = Tally {}
  _ = after.foods.all_changes(before.foods, (id, was, now) => {
    if was is some(food) { change.add(id, -amount(food)) }
    if now is some(food) { change.add(id, amount(food)) }
    true
  })

  change
}

// Someone who is added or removed has to have no covered days and no carry.
fn has_same_balance(was: Person?, now: Person?) -> Bool {
  match (was, now) {
    (some(a), some(b)) => a.covered_through == b.covered_through and a.carry == b.carry
    (some(only), none) | (none, some(only)) =>
      only.covered_through is none and only.carry.is_empty()
    (none, none) => true
  }
}

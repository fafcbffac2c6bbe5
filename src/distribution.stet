// A distribution is opened from a plan, and later closed. Opening one only sets stock aside, so a
// parcel that isn't collected needs no undoing. One is open at a time, which keeps two parcels from
// counting the same day, or the same shortfall.
import error
import ./days { Day }
import ./parcel { HandOver, Parcel }
import ./plan { Plan, Summary }
import ./shortfall
import ./state { PickedScales, State }

pub data Distribution {
  through: Day,
  opened_at: Moment,
  summary: Summary,
  is_open: Bool = true,
  top_up_of: Int? = none,
}

// Returns the new distribution's number.
pub fn open(edit state: State, plan: Plan, now: Moment) -> Int {
  claim if succeeds {
    (old state).open_distribution() is none
      and state.open_distribution() == result
      and only_picks(old state, state, result)
  }

  if state.open_distribution() is some(number) {
    fail error.conflict("distribution {number} has to be closed first", code: "already_open")
  }

  if not plan.is_current(state) {
    fail error.conflict("the records changed while it was planned, so try again", code: "try_again")
  }

  if plan.parcels.is_empty() {
    fail error.conflict("no household would get a package", code: "nothing_to_distribute")
  }

  number = state.distributions.size() + 1
  distribution = Distribution {
    through: plan.through,
    opened_at: now,
    summary: plan.summary,
    top_up_of: plan.top_up_of,
  }

  state.distributions.insert(number, distribution)
  state.picked_scales.insert(number, PickedScales { schedule: state.schedule() })
  for (household, parcel) in plan.parcels {
    invariant only_picks((old state), state, number)

    state.parcels.insert((number, household), parcel)
  }

  for id, packages in plan.summary.packages {
    state.change_food(id, food => { food.reserved = packages })
  }

  number
}

spec fn only_picks(before: State, after: State, number: Int) -> Bool {
  every key: (Int, Text) {
    identical(after.parcels.row(key), before.parcels.row(key))
      or (key.0 == number
        and before.parcels.row(key) is none
        and after.parcels.row(key)?.hand_over is none)
  }
}

pub fn require_open(state: State, number: Int) {
  if state.open_distribution() != number {
    fail error.conflict("that distribution is closed", code: "closed")
  }
}

// Covers the parcel's days unless it's a top-up, records its rounding and its shortfalls, and takes
// its packages out of stock. It finds people by id, so it doesn't matter if they have moved since
// the parcel was picked.
pub fn hand_over(edit state: State, number: Int, household: Str, record: HandOver) -> Parcel {
  claim if (old state).distributions.row(number)?.top_up_of is not none {
    covers_the_same_days(old state, state)
  }

  claim if succeeds {
    (old state).parcels.row((number, household)) is some(picked)
      and has_someone_to_collect(old state, household, picked, days.today(record.at))
  }

  var parcel = error.found(state.parcels.get((number, household)))
  if parcel.hand_over is some(earlier) {
    fail error.conflict("it was handed over at {earlier.at}", code: "already_handed_over")
  }

  require_open(state, number)
  if not can_be_collected(state, household, parcel, days.today(record.at)) {
    fail error.conflict("everyone on the parcel and in the household has left", code: "all_left")
  }

  is_top_up = state.top_up_of(number) is not none
  for at, carry in parcel.carries() {
    share = parcel.shares[at]
    if is_top_up {
      state.change_person(share.person, person => person.receive_top_up(carry))
    } else {
      // allow(slow-guard): a share has only a few periods
      state.change_person(share.person, person => person.receive(share.periods, carry))
    }
  }

  for id in parcel.leavers { state.change_person(id, person => person.clear_carry()) }

  for line in parcel.lines {
    state.change_food(line.food, food => {
      food.reserved -= line.packages
      food.in_stock -= line.packages
    })
  }

  shortfall.record(edit state, number, parcel)
  parcel.hand_over = record
  state.parcels.put((number, household), parcel)
  parcel
}

// Someone who is on the parcel or in its household has a last day of today or later, or none.
spec fn has_someone_to_collect(state: State, household: Str, parcel: Parcel, today: Day) -> Bool {
  any id: Text {
    state.people.row(id) is some(person)
      and person.last_day_here() >= today
      and (person.household == household or parcel.lists(id))
  }
}

fn can_be_collected(state: State, household: Str, parcel: Parcel, today: Day) -> Bool {
  claim result == has_someone_to_collect(state, household, parcel, today)

  state.has_anyone_to_collect(household, today)
    or parcel.people().any(id => state.people.get(id) is some(each) and not each.left_before(today))
}

spec fn covers_the_same_days(before: State, after: State) -> Bool {
  every id: Text {
    after.people.row(id)?.covered_through == before.people.row(id)?.covered_through
  }
}

// Parcels that weren't handed over lapse, and their packages are free again.
pub fn close(edit state: State, number: Int) {
  distribution = error.found(state.distributions.get(number))
  if not distribution.is_open { return }
  state.distributions.put(number, Distribution { ..distribution, is_open: false })
  for id, _ in distribution.summary.packages {
    state.change_food(id, food => { food.reserved = 0 })
  }
}

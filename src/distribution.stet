// A distribution is opened from a plan, and later closed. Opening one only sets stock aside, so a
// parcel that isn't collected needs no undoing. One is open at a time, which keeps two parcels from
// counting the same day.
import error
import ./days { Day }
import ./plan { Plan, Summary }
import ./state { State }

pub data Distribution { through: Day, opened_at: Moment, summary: Summary, is_open: Bool = true }

// Returns the new distribution's number.
pub fn open(edit state: State, plan: Plan, now: Moment) -> Int {
  if state.open_distribution() is some(number) {
    fail error.conflict("distribution {number} has to be closed first", code: "already_open")
  }

  if not plan.is_current(state) {
    fail error.conflict("the records changed while it was planned, so try again", code: "try_again")
  }

  if plan.parcels.is_empty() {
    fail error.conflict("no household would get a package", code: "nothing_to_distribute")
  }

  number = state.distributions.size() + 1
  distribution = Distribution { through: plan.through, opened_at: now, summary: plan.summary }
  state.distributions.insert(number, distribution)
  for (household, parcel) in plan.parcels { state.parcels.insert((number, household), parcel) }
  for id, packages in plan.summary.packages {
    state.change_food(id, food => { food.reserved = packages })
  }

  number
}

// Parcels that weren't handed over lapse, and their packages are free again.
pub fn close(edit state: State, number: Int) {
  distribution = error.found(state.distributions.get(number))
  if not distribution.is_open { return }
  state.distributions.put(number, Distribution { ..distribution, is_open: false })
  for id, _ in distribution.summary.packages {
    state.change_food(id, food => { food.reserved = 0 })
  }
}

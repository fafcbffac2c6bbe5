// What a household is owed, which is the sum of what its members are.
import json { Json }
import time { Date }
import ./days { Day, Period }
import ./scale { Amounts, Schedule }
import ./state { State }
import ./person { Person }

// One person's part in a household's rations.
pub data Share {
  person: Text,
  periods: List<Period>,  // in a top-up, those of the original
  // As picked, since it can be corrected. It's none in a top-up, and before shortfalls were kept.
  born: Day? = none,
}

pub fn Share.rations(self, schedule: Schedule) -> Amounts {
  born = @born else panic("an ordinary parcel that is short has its dates of birth")
  var rations = Amounts()
  for period in @periods { scale.add_rations(edit rations, schedule, born, period) }
  rations
}

pub data Entitlement {
  shares: List<Share> = [],
  // Members who are covered to their departure. Their carry passes to the others, so that it isn't
  // stranded.
  leavers: List<Text> = [],
  rations: Amounts = Amounts(),
  carry: Amounts = Amounts(),  // that of everyone in `shares` and `leavers`
}

// Covers the days up to `through`, from the first on which there was a ration.
pub fn of_household(
  state: State,
  schedule: Schedule,
  household: Str,
  through: Day,
  left_out: Set<Text> = Set(),
) -> Entitlement {
  // Apart from those who are left out, it lists each member who has uncovered days, with just those
  // days, and nobody else.
  claim if schedule.first() is some((first, _)) and first <= through {
    every share in result.shares {
      state.people.row(share.person) is some(person)
        and person.household == household
        and share.periods == person.uncovered(Period { first, last: through })
    }
  } else {
    result.shares.is_empty()
  }

  claim if schedule.first() is some((first, _)) {
    every id: Text {
      every day in first..=through {
        if state.people.row(id) is some(person)
            and person.household == household
            and person.is_owed(day)
            and not left_out.has(id) {
          result.shares.any(share => share.person == id)
        }
      }
    }
  }

  claim result.shares.all_distinct(share => share.person)
  claim every share in result.shares { not left_out.has(share.person) }
  claim every id in result.leavers {
    state.people.row(id)?.household == household and not left_out.has(id)
  }

  var owed = Entitlement {}
  (first, _) = schedule.first() else return owed
  if through < first { return owed }

  members = state.members(household)
  for at, (id, person) in members {
    invariant every share in owed.shares {
      any i in 0..at { members[i].0 == share.person }
    }

    invariant every i in 0..at {
      every day in first..=through {
        if members[i].1.is_owed(day) and not left_out.has(members[i].0) {
          owed.shares.any(share => share.person == members[i].0)
        }
      }
    }

    if left_out.has(id) { continue }
    periods = person.uncovered(Period { first, last: through })
    for period in periods {
      scale.add_rations(edit owed.rations, schedule, person.born, period)
    }

    if not periods.is_empty() {
      owed.shares.push(Share { person: id, periods, born: person.born })
      scale.add(edit owed.carry, person.carry)
    } else {
      owed.take_carry_if_leaver(id, person)
    }
  }

  owed
}

// In a top-up, the ration is what the members are still short of from the `original` distribution.
pub fn of_shortfalls(state: State, household: Str, original: Int) -> Entitlement {
  // It lists each member who is short, once and with the original's dates, and nobody else.
  claim every share in result.shares {
    state.people.row(share.person)?.household == household
      and state.shortfalls.row((share.person, original))?.periods == share.periods
  }

  claim every id: Text {
    if state.people.row(id)?.household == household
        and state.shortfalls.row((id, original)) is not none {
      result.shares.any(share => share.person == id)
    }
  }

  claim result.shares.all_distinct(share => share.person)
  claim every food: Text {
    scale.grams_of(result.rations, food)
      == result.shares.sum(share => still_short(state, share.person, original, food))
  }

  var owed = Entitlement {}
  members = state.members(household)
  for at, (id, person) in members {
    invariant every share in owed.shares {
      any i in 0..at { members[i].0 == share.person }
    }

    invariant every i in 0..at {
      if state.shortfalls.row((members[i].0, original)) is not none {
        owed.shares.any(share => share.person == members[i].0)
      }
    }

    if state.shortfalls.get((id, original)) is some(shortfall) {
      owed.shares.push(Share { person: id, periods: shortfall.periods })
      scale.add(edit owed.rations, shortfall.grams)
      scale.add(edit owed.carry, person.carry)
    } else {
      owed.take_carry_if_leaver(id, person)
    }
  }

  owed
}

spec fn still_short(state: State, id: Text, original: Int, food: Str) -> Int {
  shortfall = state.shortfalls.row((id, original)) else return 0
  scale.grams_of(shortfall.grams, food)
}

fn Entitlement.take_carry_if_leaver(edit self, id: Str, person: Person) {
  if person.is_covered_to_departure() and not person.carry.is_empty() {
    @leavers.push(id)
    scale.add(edit @carry, person.carry)
  }
}

pub data PeriodView is Json { first: Date, last: Date }
pub data ShareView is Json { person: Text, days: Int, dates: List<PeriodView> }

pub fn Share.view(self) -> ShareView {
  ShareView {
    person: @person,
    days: @periods.sum(period => period.day_count()),
    dates: @periods.map(period => PeriodView {
      first: days.date(period.first),
      last: days.date(period.last),
    }),
  }
}

// What a household is owed, which is the sum of what its members are.
import json { Json }
import time { Date }
import ./days { Day, Period }
import ./scale { Amounts, Schedule }
import ./state { State }

// One person's part in a household's rations.
pub data Share { person: Text, periods: List<Period> }

pub data Entitlement {
  shares: List<Share> = [],
  // Members who have gone for good. Their carry passes to those who stay, so it isn't stranded.
  leavers: List<Text> = [],
  rations: Amounts = Amounts(),
  carry: Amounts = Amounts(),  // that of everyone in `shares` and `leavers`
}

// Covers the days up to `through`, from the first on which there was a ration.
pub fn of_household(state: State, schedule: Schedule, household: Str, through: Day) -> Entitlement {
  var owed = Entitlement {}
  (first, _) = schedule.first() else return owed
  if through < first { return owed }

  for (id, person) in state.members(household) {
    periods = person.uncovered(Period { first, last: through })
    for period in periods {
      scale.add_rations(edit owed.rations, schedule, person.born, period)
    }

    if not periods.is_empty() {
      owed.shares.push(Share { person: id, periods })
      scale.add(edit owed.carry, person.carry)
    } else if person.is_gone() and not person.carry.is_empty() {
      owed.leavers.push(id)
      scale.add(edit owed.carry, person.carry)
    }
  }

  owed
}

pub data PeriodView is Json { first: Date, last: Date }
pub data ShareView is Json { person: Text, days: Int, dates: List<PeriodView> }

pub fn Share.view(self) -> ShareView {
  ShareView {
    person: @person,
    days: @periods.sum(period => period.day_count()),
    dates: @periods.map(period => PeriodView {
      first: days.date(period.first),
      last: days.date(period.last),
    }),
  }
}

// One person's record. Covered days and carried grams are kept here and not with a household,
// which is why no move can repeat or lose any.
import server/store
import ./days { Day, Period, no_end }
import ./scale { Amounts }

// On this day, a registrar moved the person out of this household.
pub data Move { on: Day, from: Text }

pub type Person {
  pub readonly born: Day,
  pub readonly household: Text,
  pub readonly moves: List<Move> = [],
  // When they were here. The latest stay runs to `no_end` unless a departure is on record.
  pub readonly stays: List<Period>,
  // The last day that a parcel has covered. Days are covered in order, so this stands for them all.
  pub readonly covered_through: Day? = none,
  // Their part of what rounding owes their household, or if negative, has given it in advance.
  pub readonly carry: Amounts = Amounts(),
}
  claim @stays.size >= 1 and @born <= @stays[0].first
  // allow(slow-guard): a person has only a few stays
  claim every j in 0..@stays.size {
    every i in 0..j { @stays[i].last < @stays[j].first }
  }
  // A day that was added behind a parcel's last would count as covered, though nobody fed it.
  claim every method { @has_no_new_days(old self) }

pub Person is store.Row

pub type Refusal = before_birth | before_arrival | still_here

pub spec fn Person.is_here(self, day: Int) -> Bool { @stays.any(stay => stay.has(day)) }

pub spec fn Person.is_covered(self, day: Int) -> Bool {
  @covered_through is some(through) and day <= through
}

pub spec fn Person.is_owed(self, day: Int) -> Bool { @is_here(day) and not @is_covered(day) }

pub spec fn Person.latest_arrival(self) -> Int { @stays[@stays.size - 1].first }

// They are owed this day, or would be after a return or a corrected departure.
pub spec fn Person.may_be_owed(self, day: Int) -> Bool {
  (@is_here(day) or day >= @latest_arrival()) and not @is_covered(day)
}

pub spec fn Person.has_no_new_days(self, earlier: Person) -> Bool {
  every day: Int {
    if @may_be_owed(day) { earlier.may_be_owed(day) }
  }
}

// So what each change keeps true, any number of them do.
pub proof fn no_new_days_over_time(first: Person, second: Person, third: Person) {
  require second.has_no_new_days(first) and third.has_no_new_days(second)
  claim third.has_no_new_days(first)
}

// A newborn arrives on the day of their birth.
pub fn Person.new(household: Str, born: Day, arrived: Day) -> Person {
  claim fails == (arrived < born)
  claim if succeeds {
    every day: Day { result.is_owed(day) == (day >= arrived) }
  }

  if arrived < born { fail Refusal.before_birth }
  Person { born, household, stays: [Period { first: arrived, last: no_end }] }
}

pub fn Person.correct_birth(edit self, born: Day) {
  claim identical(self, Person { ..old self, born: @born })

  if @stays[0].first < born { fail Refusal.before_birth }
  @born = born
}

pub fn Person.move_to(edit self, household: Str, today: Day) {
  claim @household == household

  // Nothing that decides what they are owed changes.
  claim identical(self, Person { ..old self, household: @household, moves: @moves })

  if household == @household { return }
  @moves.push(Move { on: today, from: @household })
  @household = household
}

// Every household that they have been in.
pub fn Person.households(self) -> List<Text> {
  claim result.has(@household) and @moves.all(move => result.has(move.from))

  @moves.map(move => move.from) + [@household]
}

// Ends their latest stay, or corrects its end. They are still owed their days up to `last`.
pub fn Person.leave(edit self, last: Day) {
  spec arrived = (old self).latest_arrival()
  claim fails == (last < arrived)
  claim identical(self, Person { ..old self, stays: @stays })
  claim if fails { @stays == old @stays }
  claim if succeeds {
    every day: Int {
      @is_here(day) == if day < arrived { (old self).is_here(day) } else { day <= last }
    }
  }

  // They earn no ration after they have gone, and lose none from before.
  claim if succeeds {
    every day: Day {
      if day > last { not @is_here(day) }
    }
  }

  claim every day: Day {
    if day <= last and (old self).is_here(day) { @is_here(day) }
  }

  latest = @stays.size - 1
  first = @stays[latest].first
  if last < first { fail Refusal.before_arrival }
  @stays[latest] = Period { first, last }
}

pub fn Person.come_back(edit self, arrived: Day) {
  claim fails == (old @stays).any(stay => stay.last >= arrived)
  claim identical(self, Person { ..old self, stays: @stays })
  claim if fails { @stays == old @stays }
  claim if succeeds {
    every day: Day { @is_here(day) == ((old self).is_here(day) or day >= arrived) }
  }

  if arrived <= @last_day_here() { fail Refusal.still_here }
  @stays.push(Period { first: arrived, last: no_end })
}

// The days of `window` on which they were here, and which no parcel has covered.
pub fn Person.uncovered(self, window: Period) -> List<Period> {
  claim every day: Int {
    result.any(period => period.has(day)) == (window.has(day) and @is_owed(day))
  }

  // No day is listed twice.
  claim every j in 0..result.size {
    every i in 0..j { result[i].last < result[j].first }
  }

  first = if @covered_through is some(through) {
    max(window.first, through + 1)
  } else {
    window.first
  }

  @stays.filter_map(stay => stay.within(first, window.last))
}

// Records that a parcel with these of their uncovered days was handed over.
pub fn Person.receive(edit self, periods: [Period], take carry: Amounts) {
  require periods.size >= 1
  require if @covered_through is some(through) { periods.all(period => through < period.first) }
  claim @covered_through == periods[periods.size - 1].last and identical(@carry, old carry)
  claim identical(self, Person { ..old self, covered_through: @covered_through, carry: @carry })

  // The days that `uncovered` listed at the picking stop being owed, and no others do, whatever was
  // recorded about them while the parcel waited.
  claim every picked: Person {
    every window: Period {
      if periods == picked.uncovered(window) and (old self).has_no_new_days(picked) {
        every day: Int {
          if day >= window.first {
            @is_owed(day)
              == ((old self).is_owed(day) and not periods.any(period => period.has(day)))
          }
        }
      }
    }
  }

  @covered_through = periods[periods.size - 1].last
  @carry = carry
}

// This is `no_end` if no departure is on record, which is later than any other day.
pub fn Person.last_day_here(self) -> Day { @stays[@stays.size - 1].last }

// The last day of their latest stay, if one is on record.
pub fn Person.departure(self) -> Day? { @stays[@stays.size - 1].end() }

// Whether their last day is past. On the day itself they can still collect a parcel.
pub fn Person.left_before(self, today: Day) -> Bool {
  claim result == @stays.all(stay => stay.last < today)

  @last_day_here() < today
}

// Whether their last day is today or past. A move goes by this, since a family that moves on
// someone's last day would otherwise leave their share behind.
pub fn Person.leaves_by(self, today: Day) -> Bool {
  claim result == @stays.all(stay => stay.last <= today)

  @last_day_here() <= today
}

// Whether they have had the ration for their last day, whatever today is. No parcel will list them
// again unless they return, so their carry passes to their household.
pub fn Person.is_covered_to_departure(self) -> Bool {
  @covered_through is some(through) and @last_day_here() <= through
}

// A top-up changes their carry, and covers no days.
pub fn Person.receive_top_up(edit self, take carry: Amounts) {
  claim identical(self, Person { ..old self, carry: old carry })

  @carry = carry
}

pub fn Person.clear_carry(edit self) {
  claim identical(self, Person { ..old self, carry: @carry })

  @carry.clear()
}

// Calendar days. They are stored and compared as numbers, and sent as dates.
import time { Date }

pub type Day = time.DayNumber

// What a period has for `last` while it has no end. It's 9999-12-31.
pub const no_end: Day = 2_932_896

pub fn date(day: Day) -> Date { Date.from_day_number(day) }

// Days change at midnight UTC.
pub fn today(now: Moment) -> Day { time.date(now).day_number() }

// A run of days, which includes both ends.
pub data Period { first: Day, last: Day } where first <= last

pub spec fn Period.has(self, day: Int) -> Bool { @first <= day <= @last }

// Its last day, if it has one yet.
pub fn Period.end(self) -> Day? {
  if @last == no_end { none } else { @last }
}

pub fn Period.day_count(self) -> Int { @last - @first + 1 }

// The days from `first` to `last` that are also in this period.
pub fn Period.within(self, first: Int, last: Int) -> Period? {
  claim every day: Int {
    (result is some(part) and part.has(day)) == (@has(day) and first <= day <= last)
  }

  (from, to) = (max(@first, first), min(@last, last))
  if from <= to { Period { first: from, last: to } } else { none }
}

expect "{date(no_end)}" == "9999-12-31"

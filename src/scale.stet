// Daily rations by age, and what they add up to over a period.
import json { Json }
import ./days { Day, Period, no_end }

// Grams of each food.
pub type Amounts = Map<Text, Int>

pub fn grams_of(amounts: Amounts, food: Str) -> Int { amounts.get(food) else 0 }

pub fn add(edit total: Amounts, more: Amounts) {
  claim every food: Text {
    grams_of(total, food) == grams_of(old total, food) + grams_of(more, food)
  }

  for food, grams in more { total.get_or_insert(food, 0) += grams }
}

pub type Months = Int where 0 <= it <= 1_800
pub type DailyGrams = Int where 1 <= it <= 100_000

// What each person gets a day, from this age until the next band's.
pub data Band is Json { from_months: Months, grams: Map<Text, DailyGrams> }

fn covers_every_age(bands: [Band]) -> Bool {
  bands.first()?.from_months == 0
    and every i in 1..bands.size { bands[i - 1].from_months < bands[i].from_months }
}

pub type Bands = List<Band> where covers_every_age(it), "must start at 0 months, and rise in age"

pub data Scale { bands: Bands }

// Each scale with its first day, in order. A scale applies until the next one starts.
pub type Schedule = [(Day, Scale)]

// Adds the rations of someone who was born on `born`, for each day of `period`. It takes a run of
// days with one scale and one band at a time, so a long backlog costs no more than a day.
pub fn add_rations(edit total: Amounts, schedule: Schedule, born: Day, period: Period) {
  for at, (first, scale) in schedule {
    last = if schedule.get(at + 1) is some((next, _)) { next - 1 } else { no_end }
    under_scale = period.within(first, last) else continue

    var band_first: Int = born
    for index, band in scale.bands {
      next_first = if scale.bands.get(index + 1) is some(next) {
        day_of_age(born, next.from_months)
      } else {
        no_end + 1
      }

      if under_scale.within(band_first, next_first - 1) is some(run) {
        for food, grams in band.grams { total.get_or_insert(food, 0) += grams * run.day_count() }
      }

      band_first = next_first
    }
  }
}

// In a month that is too short for their day of birth, people get older on its last day.
fn day_of_age(born: Day, months: Months) -> Day {
  date = days.date(born).plus_months(months) else panic("nobody is registered before their birth")
  date.day_number()
}

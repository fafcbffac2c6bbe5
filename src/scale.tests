import time { Date }

fn day(text: Str) -> Day { (Date.parse(text) else panic("that's a date")).day_number() }

fn rice_by_age(bands: [(Months, DailyGrams)]) -> Scale {
  Scale {
    bands: bands.map(((from_months, grams)) => Band {
      from_months,
      grams: Map.of_pairs([("rice", grams)]),
    }),
  }
}

fn rice(schedule: Schedule, born: Str, first: Str, last: Str) -> Int {
  var total = Amounts()
  add_rations(edit total, schedule, day(born), Period { first: day(first), last: day(last) })
  total.get("rice") else 0
}

test "a ration changes on the birthday itself" {
  schedule = [(day("2027-01-01"), rice_by_age([(0, 1), (60, 100)]))]
  expect rice(schedule, "2022-03-04", "2027-03-01", "2027-03-05") == 203
}

test "a short month's last day stands in for a day that it lacks" {
  schedule = [(day("2027-01-01"), rice_by_age([(0, 1), (6, 100), (36, 10_000)]))]
  expect rice(schedule, "2026-08-31", "2027-02-27", "2027-02-28") == 101
  expect rice(schedule, "2024-02-29", "2027-02-27", "2027-02-28") == 10_100
}

test "each day takes the scale of that day, and none before the first" {
  schedule = [
    (day("2027-03-02"), rice_by_age([(0, 1)])),
    (day("2027-03-04"), rice_by_age([(0, 100)])),
  ]

  expect rice(schedule, "1990-01-01", "2027-03-01", "2027-03-06") == 302
}

test "bands leave out no age" {
  bands = each([], [6], [0, 0], [0, 12, 6]).map(from_months => Band { from_months, grams: Map() })
  expect not covers_every_age(bands)
}

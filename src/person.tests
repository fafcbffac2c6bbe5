fn days(first: Day, last: Day) -> Period { Period { first, last } }

test "a person is owed the days from their arrival, whichever household they are in" {
  var person = Person("a", born: 0, arrived: 10)
  expect person.uncovered(days(0, 9)) == []
  expect person.uncovered(days(0, 20)) == [days(10, 20)]
  person.move_to("b", 15)
  person.move_to("b", 16)
  expect person.uncovered(days(12, 20)) == [days(12, 20)]
  expect person.moves == [Move { on: 15, from: "a" }]
}

test "the days of an absence aren't owed" {
  var person = Person("a", born: 0, arrived: 0)
  person.leave(3)
  person.leave(4)  // a correction
  person.come_back(8)
  expect person.uncovered(days(0, 20)) == [days(0, 4), days(8, 20)]
}

test "a later departure adds no day before the arrival, or in an absence" {
  var person = Person("a", born: 0, arrived: 2)
  person.leave(4)
  person.come_back(8)
  person.leave(9)
  person.leave(12)  // a correction
  expect person.leave(6) fails :before_arrival
  expect person.uncovered(days(0, 20)) == [days(2, 4), days(8, 12)]
}

test "on their last day someone can still collect, but counts as having left for a move" {
  var person = Person("a", born: 0, arrived: 0)
  person.leave(5)
  expect [4, 5, 6].map(today => person.left_before(today)) == [false, false, true]
  expect [4, 5, 6].map(today => person.leaves_by(today)) == [false, true, true]

  person.receive([days(0, 4)], Amounts())
  expect not person.is_covered_to_departure()
  person.receive([days(5, 5)], Amounts())
  expect person.is_covered_to_departure()
}

test "dates that are out of order are refused" {
  expect Person("a", born: 11, arrived: 10) fails :before_birth

  var person = Person("a", born: 0, arrived: 10)
  expect person.come_back(15) fails :still_here
  expect person.leave(9) fails :before_arrival
  person.leave(10)
  expect person.come_back(10) fails :still_here
}

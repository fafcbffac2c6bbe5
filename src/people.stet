// The routes with which registrars record what happens to people. Each takes a whole family at
// once, and saves all of it or nothing.
import error
import format { Flat }
import json { Json }
import time { Date }
import server/http { Created, Reply, Request, Response, SignedIn }
import server/verbs { Verbs }
import ./access { Registrar }
import ./days { Day }
import ./ids { HouseholdId, PersonId }
import ./moves
import ./person { Person, Refusal }
import ./scale { Amounts }
import ./state { database, max_members, State }

pub fn add_routes(edit router: http.Router<Text>) {
  router.read("GET /people/:id", show)
  router.write("PATCH /people/:id", correct_birth)
  router.write("DELETE /people/:id", remove)
  router.write("POST /arrivals", record_arrival)
  router.write("POST /births", record_birth)
  router.write("POST /moves", record_move)
  router.write("POST /departures", record_departure)
  router.write("POST /returns", record_return)
}

data StayView is Json { arrived: Date, last_day: Date? }
data MoveView is Json { on: Date, from: Text }

pub data PersonView is Json {
  id: Text,
  household: Text,
  born: Date,
  stays: List<StayView>,
  moves: List<MoveView>,
  covered_through: Date?,
  carry_grams: Amounts,
}

data PeopleView is Json { people: List<PersonView> }

pub fn view(id: Str, person: Person) -> PersonView {
  PersonView {
    id,
    household: person.household,
    born: days.date(person.born),
    stays: person.stays.map(stay => StayView {
      arrived: days.date(stay.first),
      last_day: stay.end().map(day => days.date(day)),
    }),
    moves: person.moves.map(move => MoveView { on: days.date(move.on), from: move.from }),
    covered_through: person.covered_through.map(day => days.date(day)),
    carry_grams: person.carry,
  }
}

data ShortfallView is Json { distribution: Int, grams: Amounts }

// Shortfalls don't expire, so they are left out of the replies that can list 10,000 people.
data PersonDetails is Json { person: Flat<PersonView>, shortfalls: List<ShortfallView> }

fn show(_: SignedIn<Text>, request: Request, id: Str) -> PersonDetails {
  database.read(request, state => PersonDetails {
    person: Flat(view(id, error.found(state.people.get(id)))),
    shortfalls: state.shortfalls.all().under(id).to_list().map((((_, distribution), shortfall)) => {
      ShortfallView { distribution, grams: shortfall.grams }
    }),
  })
}

data Correction is Json { born: Date }

// This changes the rations of days that aren't in a parcel yet.
fn correct_birth(by: Registrar, request: Request, id: Str, correction: Correction) -> Response {
  database.write(request, by.caller, (state, _) => {
    var person = error.found(state.people.get(id))
    person.correct_birth(correction.born.day_number()) catch e { fail to_error(e) }
    state.people.put(id, person)
    http.json_of(200, view(id, person))
  })
}

// This is for a record that was made by mistake. Once someone has had a ration their record stays,
// or registering them again would give them those days twice.
fn remove(by: Registrar, request: Request, id: Str) -> Response {
  database.write(request, by.caller, (state, _) => {
    person = error.found(state.people.get(id))
    if person.covered_through is not none or state.is_in_open_distribution(id, person) {
      fail error.conflict(
        "they are in a parcel, so record a departure instead",
        code: "in_a_parcel",
      )
    }

    state.people.remove(id)
    state.people_removed += 1
    http.empty(204)
  })
}

data Newcomer is Json { id: PersonId, born: Date }
type Newcomers = List<Newcomer> where 1 <= it.size <= max_members, "must have 1 to 10,000 people"
data Arrival is Json { household: HouseholdId, on: Date, people: Newcomers }

fn record_arrival(by: Registrar, request: Request, arrival: Arrival) -> Response {
  database.write(request, by.caller, (state, tx) => {
    require_household(state, arrival.household)
    arrived = past_day(arrival.on, tx.now)
    var people = List<PersonView>()
    spec earlier = state.people
    for at, newcomer in arrival.people {
      invariant every id: Text {
        identical(state.people.row(id), earlier.row(id))
          or (earlier.row(id) is none and state.people.row(id)?.household == arrival.household)
      }

      added = add_person(edit state, newcomer, arrival.household, arrived) catch e {
        fail error.with_field(e, "people[{at}]")
      }

      people.push(added)
    }

    Created(PeopleView { people }).respond()
  })
}

data Birth is Json { id: PersonId, household: HouseholdId, born: Date }

fn record_birth(by: Registrar, request: Request, birth: Birth) -> Response {
  database.write(request, by.caller, (state, tx) => {
    require_household(state, birth.household)
    baby = Newcomer { id: birth.id, born: birth.born }
    Created(add_person(edit state, baby, birth.household, past_day(birth.born, tx.now))).respond()
  })
}

fn add_person(edit state: State, newcomer: Newcomer, household: Str, arrived: Day) -> PersonView {
  if state.people.has(newcomer.id) {
    fail error.conflict("a person already has that id", code: "id_taken")
  }

  person = Person(household, newcomer.born.day_number(), arrived) catch e { fail to_error(e) }
  state.people.insert(newcomer.id, person)
  view(newcomer.id, person)
}

type PersonIds = List<PersonId> where 1 <= it.size <= max_members, "must have 1 to 10,000 people"
data Move is Json { people: PersonIds, to: HouseholdId }

fn record_move(by: Registrar, request: Request, move: Move) -> Response {
  database.write(request, by.caller, (state, tx) => {
    require_household(state, move.to)
    today = days.today(tx.now)
    along = moves.taken_along(state, move.people, move.to, today)
    change_each(edit state, move.people + along, person => person.move_to(move.to, today))
  })
}

data Departure is Json { people: PersonIds, last_day: Date }

fn record_departure(by: Registrar, request: Request, departure: Departure) -> Response {
  database.write(request, by.caller, (state, _) => {
    last = departure.last_day.day_number()
    on_record = departure.people.map(id => state.people.get(id)?.departure())
    reply = change_each(edit state, departure.people, person => person.leave(last))

    // This comes after each person's own refusals, and undoes the change as they do.
    if earliest_if_mixed(on_record, last) is some(at) {
      mixed = error.conflict(
        "their last day differs from the others', so record them separately",
        code: "mixed_departures",
      )

      fail error.with_field(mixed, "people[{at}]")
    }

    reply
  })
}

// People can be given a `last` day together if those who don't have it yet all have the same one on
// record, or all have none. If not, this returns the first of them with the earliest.
fn earliest_if_mixed(on_record: [Day?], last: Day) -> Int? {
  claim (result is none) == every a in on_record {
    every b in on_record { a == b or a == last or b == last }
  }

  others = List.filled_by(on_record.size, i => i).filter(i => on_record[i] != last)
  earliest = try others.min_by(i => on_record[i] else days.no_end)
  if others.all(i => on_record[i] == on_record[earliest]) { none } else { earliest }
}

data Return is Json { people: PersonIds, household: HouseholdId, on: Date }

fn record_return(by: Registrar, request: Request, back: Return) -> Response {
  database.write(request, by.caller, (state, tx) => {
    require_household(state, back.household)
    arrived = past_day(back.on, tx.now)
    change_each(edit state, back.people, person => {
      person.come_back(arrived)
      person.move_to(back.household, days.today(tx.now))
    })
  })
}

fn change_each(edit state: State, ids: [Text], change: fn(edit Person) fails Refusal) -> Response {
  var people = List<PersonView>()
  for at, id in ids {
    var person = state.people.get(id) else {
      unknown = error.bad_request("nobody has that id", code: "no_such_person")
      fail error.with_field(unknown, "people[{at}]")
    }

    change(edit person) catch e { fail error.with_field(to_error(e), "people[{at}]") }
    people.push(view(id, person))
    state.people.put(id, person)
  }

  http.json_of(200, PeopleView { people })
}

fn require_household(state: State, id: Str) {
  error.check(state.households.has(id), "no household has that id", code: "no_such_household")
}

// Tomorrow is allowed, since it may already be tomorrow where the registrar is.
fn past_day(date: Date, now: Moment) -> Day {
  day = date.day_number()
  error.check(day <= days.today(now) + 1, "that date is still to come", code: "in_the_future")
  day
}

fn to_error(refusal: Refusal) -> error.Error {
  match refusal {
    :before_birth => error.bad_request("nobody arrives before they are born", code: "before_birth")
    :before_arrival => error.conflict("that is before they arrived", code: "before_arrival")
    :still_here => error.conflict("they hadn't left by that date", code: "still_here")
  }
}

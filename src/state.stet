// The stored data. Each change is synced to disk before its response is sent.
import server/saved_state
import server/store
import ./days { Day }
import ./distribution { Distribution }
import ./food { Food }
import ./parcel { Parcel }
import ./person { Person }
import ./safeguards
import ./scale { Scale }
import ./shortfall { Shortfall }

// In a shortage, group 1 is served first.
pub type Priority = Int where 1 <= it <= 99

// A hand-over edits every member in one change, which other writers have to wait for.
pub const max_members = 10_000

pub data Household { priority: Priority }

// The rations that a distribution was picked by, since managers can change them while it's open.
pub data PickedScales { schedule: List<(Day, Scale)> }

pub data PersonIndexes { household: store.Index<Text> }

PersonIndexes is store.Indexes<Text, Person> {
  fn add_keys(edit self, _id: Text, person: Person) { @household.add(person.household) }
}

// Only parcels that were handed over are in these.
pub data ReceiptIndexes { household: store.Index<Text>, distribution: store.Index<Int> }

ReceiptIndexes is store.Indexes<(Int, Text), Parcel> {
  fn add_keys(edit self, key: (Int, Text), parcel: Parcel) {
    if parcel.hand_over is none { return }
    @distribution.add(key.0)
    @household.add(key.1)
  }
}

pub type State {
  pub households: store.Table<Text, Household> = store.Table(),
  pub people: store.Table<Text, Person, store.InMemory, PersonIndexes> = store.Table(),
  pub foods: store.Table<Text, Food> = store.Table(),
  pub scales: store.Table<Day, Scale> = store.Table(),                // by their first day
  pub distributions: store.Table<Int, Distribution> = store.Table(),  // numbered from 1
  // by distribution and household
  pub parcels: store.Table<(Int, Text), Parcel, store.InMemory, ReceiptIndexes> = store.Table(),
  pub picked_scales: store.Table<Int, PickedScales> = store.Table(),  // by distribution
  // by person and distribution
  pub shortfalls: store.Table<(Text, Int), Shortfall> = store.Table(),
  pub short_totals: store.Table<(Int, Text), Int> = store.Table(),  // by distribution and food
  // so that a plan can tell if it names someone who is no longer there
  pub people_removed: Int = 0,
}

pub State is store.Tables

pub const database = saved_state.Database<State>.new()

// This includes those who have left, since they may still be owed days.
pub fn State.members(self, household: Str) -> List<(Text, Person)> {
  claim result.all_distinct(member => member.0)
  claim every (id, person) in result {
    identical(@people.row(id), some(person)) and person.household == household
  }

  claim every id: Text {
    if @people.row(id) is some(person) and person.household == household {
      result.any(member => member.0 == id)
    }
  }

  @people.all_with_key(it => it.household, household).to_list()
}

// Whether it has a member who didn't leave before today.
pub fn State.has_anyone_to_collect(self, household: Str, today: Day) -> Bool {
  claim result == any id: Text {
    @people.row(id) is some(person)
      and person.household == household
      and person.last_day_here() >= today
  }

  for row in @people.all_with_key(it => it.household, household) {
    invariant every id: Text {
      if @people.row(id) is some(person) and person.household == household {
        _rest.rows_left().has(id) or person.last_day_here() < today
      }
    }

    if not row.value().left_before(today) { return true }
  }

  false
}

pub fn State.schedule(self) -> List<(Day, Scale)> { @scales.all().to_list() }

pub fn State.first_ration_day(self) -> Day? { @scales.all().limit(1).keys().first() }

pub fn State.open_distribution(self) -> Int? {
  claim every number: Int {
    (result == number)
      == (number == @distributions.size() and @distributions.row(number)?.is_open == true)
  }

  latest = @distributions.size()
  if (try @distributions.get(latest)).is_open { latest } else { none }
}

// The distribution that this one tops up, if it's a top-up.
pub fn State.top_up_of(self, number: Int) -> Int? { @distributions.get(number)?.top_up_of }

// Whether any parcel has been handed over, or still may be.
pub fn State.has_issued_days(self) -> Bool {
  @open_distribution() is not none or @parcels.all_by(it => it.distribution).limit(1).count() > 0
}

// The parcel may be that of a household which they have since moved out of.
pub fn State.is_in_open_distribution(self, id: Str, person: Person) -> Bool {
  number = @open_distribution() else return false
  person.households()
    .any(household => @parcels.get((number, household)) is some(parcel) and parcel.people().has(id))
}

// Whether they are in a waiting parcel of any household that they have been in.
pub spec fn State.is_waiting(self, number: Int, id: Text) -> Bool {
  person = @people.row(id) else return false
  @waits_in(number, person.household, id)
    or person.moves.any(move => @waits_in(number, move.from, id))
}

spec fn State.waits_in(self, number: Int, household: Text, id: Text) -> Bool {
  parcel = @parcels.row((number, household)) else return false
  parcel.hand_over is none and parcel.lists(id)
}

// The people in this distribution's waiting parcels, of those that could list a household's
// members.
pub fn State.waiting_elsewhere(self, number: Int, household: Str) -> Set<Text> {
  claim every id: Text {
    if @people.row(id)?.household == household and @is_waiting(number, id) { result.has(id) }
  }

  members = @members(household)
  var homes = Set<Text>()
  for at, (_, person) in members {
    invariant every i in 0..at {
      homes.has(members[i].1.household) and members[i].1.moves.all(move => homes.has(move.from))
    }

    homes.extend(person.households())
  }

  var waiting = Set<Text>()
  for home in homes {
    invariant every done in homes {
      every id: Text {
        if not _rest.has(done) and @waits_in(number, done, id) { waiting.has(id) }
      }
    }

    parcel = @parcels.get((number, home)) else continue
    if parcel.hand_over is none { waiting.extend(parcel.people()) }
  }

  waiting
}

pub fn State.change_person(edit self, id: Str, change: fn(edit Person)) {
  if not @people.update(id, person => change(edit person)) {
    panic("someone who is in a parcel is never removed")
  }
}

pub fn State.change_food(edit self, id: Str, change: fn(edit Food)) {
  if not @foods.update(id, food => change(edit food)) { panic("a food is never removed") }
}

pub State is saved_state.Stored {
  keeps_members = true

  // The rules that are proved for every route come first, and then those that are only checked.
  fn rules(before: State, after: State, edit tx: saved_state.Tx) {
    is_housed = tx.keeps_rule(
      "everyone is in a household that exists",
      safeguards.is_everyone_housed(before, after),
    )
    proved require is_housed

    is_one_open = tx.keeps_rule(
      "one distribution is open at a time",
      safeguards.opens_one_at_a_time(before, after),
    )
    proved require is_one_open

    is_given_once = tx.keeps_rule(
      "a parcel is handed over once, and then never changes",
      safeguards.changes_parcels_once(before, after),
    )
    proved require is_given_once

    stays_covered =
      tx.keeps_rule("a covered day stays covered", safeguards.keeps_days_covered(before, after))
    proved require stays_covered

    safeguards.check_change(before, after, edit tx)
  }
}

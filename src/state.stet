// The stored data. Each change is synced to disk before its response is sent.
import server/saved_state
import server/store
import ./days { Day }
import ./distribution { Distribution }
import ./food { Food }
import ./parcel { Parcel }
import ./person { Person }
import ./scale { Scale }

// In a shortage, group 1 is served first.
pub type Priority = Int where 1 <= it <= 99

pub data Household { priority: Priority }

pub data PersonIndexes { household: store.Index<Text> }

PersonIndexes is store.Indexes<Text, Person> {
  fn add_keys(edit self, _id: Text, person: Person) { @household.add(person.household) }
}

// Only parcels that were handed over are in these.
pub data ReceiptIndexes { household: store.Index<Text>, distribution: store.Index<Int> }

ReceiptIndexes is store.Indexes<(Int, Text), Parcel> {
  fn add_keys(edit self, key: (Int, Text), parcel: Parcel) {
    if parcel.hand_over is none { return }
    @distribution.add(key.0)
    @household.add(key.1)
  }
}

pub type State {
  pub households: store.Table<Text, Household> = store.Table(),
  pub people: store.Table<Text, Person, store.InMemory, PersonIndexes> = store.Table(),
  pub foods: store.Table<Text, Food> = store.Table(),
  pub scales: store.Table<Day, Scale> = store.Table(),                // by their first day
  pub distributions: store.Table<Int, Distribution> = store.Table(),  // numbered from 1
  // by distribution and household
  pub parcels: store.Table<(Int, Text), Parcel, store.InMemory, ReceiptIndexes> = store.Table(),
}

pub State is store.Tables

pub const database = saved_state.Database<State>.new()

// This includes those who have left, since they may still be owed days.
pub fn State.members(self, household: Str) -> List<(Text, Person)> {
  @people.all_with_key(it => it.household, household).to_list()
}

pub fn State.schedule(self) -> List<(Day, Scale)> { @scales.all().to_list() }

pub fn State.open_distribution(self) -> Int? {
  latest = @distributions.size()
  if (try @distributions.get(latest)).is_open { latest } else { none }
}

pub fn State.change_person(edit self, id: Str, change: fn(edit Person)) {
  if not @people.update(id, person => change(edit person)) {
    panic("someone who is in a parcel is never removed")
  }
}

pub fn State.change_food(edit self, id: Str, change: fn(edit Food)) {
  if not @foods.update(id, food => change(edit food)) { panic("a food is never removed") }
}

pub State is saved_state.Stored {
  keeps_members = true

  // These run after every change, whichever route made it. If one is broken, nothing is saved.
  fn rules(before: State, after: State, edit tx: saved_state.Tx) {
    State { households, people, foods: _, scales: _, distributions, parcels: _ } = after

    is_housed = people.all_new_values(before.people, row => row.household, id => households.has(id))
      and households.all_changes(before.households, (id, _, _) => households.has(id))

    tx.guard_rule("everyone is in a household that exists", is_housed)

    only_latest_is_open = distributions.all_changes(before.distributions, (number, _, _) => {
      number == (before.open_distribution() else before.distributions.size() + 1)
    })

    tx.guard_rule("one distribution is open at a time", only_latest_is_open)
  }
}

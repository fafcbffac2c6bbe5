// Who goes along with a move. A household whose people have all left gets no parcel, so their days
// and carry would be stranded if the rest of the family moved on without them. Here someone has
// left from their last day on, and everyone else is staying.
import error
import ./days { Day }
import ./state { max_members, State }

spec fn takes_someone_staying(state: State, named: [Text], household: Str, today: Day) -> Bool {
  any id in named {
    state.people.row(id) is some(person)
      and person.household == household
      and not person.leaves_by(today)
  }
}

spec fn takes_everyone_staying(state: State, named: [Text], household: Str, today: Day) -> Bool {
  every id: Text {
    if state.people.row(id) is some(person) and person.household == household {
      named.has(id) or person.leaves_by(today)
    }
  }
}

// The others who go to `to` when those who are `named` do, in order of id.
pub fn taken_along(state: State, named: [Text], to: Str, today: Day) -> List<Text> {
  // They are all the other members of each household that loses the last of its people who are
  // staying.
  claim if succeeds {
    every id: Text {
      result.has(id)
        == (state.people.row(id) is some(person)
          and not named.has(id)
          and person.household != to
          and takes_someone_staying(state, named, person.household, today)
          and takes_everyone_staying(state, named, person.household, today))
    }
  }

  // Nobody who is staying is moved without being named.
  claim if succeeds {
    every id in result {
      state.people.row(id) is some(person) and person.leaves_by(today)
    }
  }

  var households = Set<Text>()
  for at, id in named {
    invariant every each: Text {
      households.has(each)
        == (each != to and takes_someone_staying(state, named[..at], each, today))
    }

    person = state.people.get(id) else continue
    if person.household != to and not person.leaves_by(today) { households.add(person.household) }
  }

  moving = Set.of(named)
  var along = List<Text>()
  for household in households {
    invariant every id: Text {
      along.has(id)
        == (state.people.row(id) is some(person)
          and not named.has(id)
          and households.has(person.household)
          and not _rest.has(person.household)
          and takes_everyone_staying(state, named, person.household, today))
    }

    along.append(left_alone_in(state, household, moving, today))

    // The safeguard would refuse them too, but moving so many first could use up the time limit.
    if along.size > max_members {
      fail error.conflict("A household can't have over 10,000 members.")
    }
  }

  along.sorted()
}

// The members who aren't `moving` if they have all left, and otherwise nobody.
fn left_alone_in(state: State, household: Str, moving: Set<Text>, today: Day) -> List<Text> {
  claim every id: Text {
    result.has(id)
      == (state.people.row(id)?.household == household
        and not moving.has(id)
        and takes_everyone_staying(state, moving.keys(), household, today))
  }

  var alone = List<Text>()
  for row in state.people.all_with_key(it => it.household, household) {
    invariant every id: Text {
      alone.has(id)
        == (state.people.row(id)?.household == household
          and not moving.has(id)
          and not _rest.rows_left().has(id))
    }

    invariant every id in alone {
      state.people.row(id) is some(person) and person.leaves_by(today)
    }

    if moving.has(row.key()) { continue }
    if not row.value().leaves_by(today) { return [] }
    alone.push(row.key())
  }

  alone
}

// These compare the real code with the plain ledger in histories/ledger.tests, mostly through the
// long random histories that histories/world.tests drives.
import ./histories/ledger { final_day, first_day, households }
import ./histories/world { new_world, run_history }
import ./scale { Band, Scale }

test "through any history, each day is covered once and no gram is lost" (seed: u32) {
  set_time_limit(120s)
  run_history(seed)
}

test "through any history with top-ups, no gram is made up twice or lost" (seed: u32) {
  set_time_limit(120s)
  run_history(seed, has_top_ups: true)
}

test "through any history with late parcels, cuts are even and nothing is counted twice" (
  seed: u32,
) {
  set_time_limit(120s)
  run_history(seed, has_top_ups: true, has_late_parcels: true)
}

test "a history that a long random run once failed on" { run_history(2_156_415_202) }

test "a history in which a top-up leaves alone the carry of a member who isn't short" {
  run_history(170, has_top_ups: true)
}

test "two people's carries of wheat cancel out, in a parcel that has no line for it" {
  var world = new_world(1)
  bands: List<Band> = [Band { from_months: 0, grams: Map.of_pairs([("oil", 10)]) }]
  world.state.scales.put(first_day, Scale { bands })
  world.ledger.scales[first_day] = bands
  for (id, wheat) in [("p0", 93), ("p1", -93)] {
    world.move(id, "a", today: first_day)
    arrived = world.ledger.residents[id].latest_arrival
    fed = days.Period { first: arrived, last: arrived }
    world.state.change_person(id, person => person.receive([fed], Map.of_pairs([("wheat", wheat)])))
    world.ledger.covered.add((id, arrived))
    world.ledger.carry[(id, "wheat")] = wheat
  }

  world.deliver("oil", 9000)
  world.reopen(final_day, today: first_day)
  world.collect("a")
  world.check_balances()
  expect world.state.people.get("p0")?.carry == Map<Text, Int>()
}

type Meanwhile = arrival | delivery | new_rations | hand_overs

test "a plan can be opened after an arrival, but not once its stock, rations or days have changed" {
  var world = new_world(1)
  world.deliver("oil", 9000)
  planned = plan.make(world.state, final_day, today: first_day)

  meanwhile = each(Meanwhile.all)
  match meanwhile {
    :arrival => world.register()
    :delivery => world.deliver("rice", 1)
    :new_rations => world.set_scale(first_day)
    :hand_overs => {
      world.reopen(final_day, today: first_day)
      for id in households { world.collect(id) }
      close(edit world.state, 1)
      world.deliver("oil", 9000 - world.ledger.stock["oil"])  // so the stock is as it was
    }
  }

  if meanwhile is :arrival {
    expect open(edit world.state, planned, Moment.epoch()) == 1
  } else {
    expect open(edit world.state, planned, Moment.epoch()) fails error.Error { status: 409, .. }
  }
}

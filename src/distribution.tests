// Runs long random histories beside a plain ledger, which has an entry for each person and day.
import random
import time { Date }
import server/saved_state
import ./days
import ./food { Food, Substitute }
import ./person { Person }
import ./scale { Band, Scale }
import ./state { Household }

// The histories take place from 2027-02-01 to 2027-04-01.
const first_day = 20_850
const final_day = 20_909

const households: List<Text> = ["a", "b", "c", "d", "e"]
const foods: List<Text> = ["maize", "oil", "rice"]

data Resident { born: Date, household: Text, latest_arrival: Int, days_here: Set<Int> }

type Ledger {
  residents: Map<Text, Resident> = Map(),
  scales: Map<Int, List<Band>> = Map(),
  covered: Set<(Text, Int)> = Set(),
  due_less_given: Map<Text, Int> = Map(),
  stock: Map<Text, Int> = Map(),
}

fn age_in_months(born: Date, on: Date) -> Int {
  is_month_end = on.plus_days(1)?.day == 1
  months = (on.year - born.year) * 12 + on.month - born.month
  if on.day >= born.day or is_month_end { months } else { months - 1 }
}

fn Ledger.daily_grams(self, id: Str, day: Int, food: Str) -> Int {
  since = @scales.keys().filter(from => from <= day).max() else panic("rations have begun")
  age = age_in_months(@residents[id].born, days.date(day))
  band = @scales[since].last_where(band => band.from_months <= age) else panic("nobody is unborn")
  band.grams.get(food) else 0
}

fn Ledger.owed_days(self, household: Str, through: Int) -> List<(Text, Int)> {
  var owed = List<(Text, Int)>()
  for id, resident in @residents {
    for day in first_day..=through {
      is_here = resident.household == household and resident.days_here.has(day)
      if is_here and not @covered.has((id, day)) { owed.push((id, day)) }
    }
  }

  owed.sorted()
}

fn Ledger.has_anyone_here(self, household: Str, today: Int) -> Bool {
  @residents.any(
    (_, each) => each.household == household and each.days_here.any(day => day >= today)
  )
}

fn days_in(parcel: Parcel) -> List<(Text, Int)> {
  var listed = List<(Text, Int)>()
  for share in parcel.shares {
    for period in share.periods {
      for day in period.first..=period.last { listed.push((share.person, day)) }
    }
  }

  listed
}

fn grams(parcel: Parcel, food: Str) -> (Int, Int) {
  line = parcel.lines.first_where(line => line.food == food) else return (0, 0)
  (line.ration_grams, line.due_grams)
}

fn Ledger.check_plan(self, planned: Plan, today: Int) {
  owing = households.count(
    id => @has_anyone_here(id, today) and not @owed_days(id, planned.through).is_empty()
  )
  expect owing == planned.parcels.size + planned.summary.deferred_households

  for (household, parcel) in planned.parcels {
    owed = @owed_days(household, planned.through)
    expect days_in(parcel) == owed
    for food in foods {
      expect grams(parcel, food).0 == owed.sum(((id, day)) => @daily_grams(id, day, food))
    }
  }

  for food in foods {
    lines =
      planned.parcels.flat_map(((_, parcel)) => parcel.lines.filter(line => line.food == food))
    expect lines.sum(line => line.packages) <= @stock[food]
  }

  // These two foods stand in for no other, so what is due is just the ration after its cut.
  for food in ["oil", "rice"] {
    for (_, a) in planned.parcels {
      (ration_a, due_a) = grams(a, food)
      expect due_a <= ration_a
      for (_, b) in planned.parcels {
        (ration_b, due_b) = grams(b, food)
        if a.priority == b.priority { expect due_a * ration_b <= (due_b + 1) * ration_a }
      }
    }
  }
}

type World { rng: random.Rng, state: State = State {}, ledger: Ledger = Ledger {} }

fn World.pick(edit self, names: [Text]) -> Text { names[@rng.below(names.size)] }

fn World.any_day(edit self) -> Int { first_day - 5 + @rng.below(final_day - first_day) }

fn World.set_scale(edit self, from: Int) {
  var bands = List<Band>()
  for from_months in [0, 1, 6, 24] {
    var band = Band { from_months, grams: Map() }
    for food in foods {
      if food == "oil" or @rng.below(4) > 0 { band.grams[food] = 1 + @rng.below(300) }
    }

    bands.push(band)
  }

  @state.scales.put(from, Scale { bands })
  @ledger.scales[from] = bands
}

fn World.deliver(edit self, food: Str, packages: Int) {
  @state.change_food(food, found => { found.in_stock += packages })
  @ledger.stock[food] += packages
}

fn World.register(edit self) {
  (id, household, arrived) = ("p{@ledger.residents.size}", @pick(households), @any_day())
  born = arrived - [0, 20, 170, 720][@rng.below(4)] - @rng.below(10)
  @state.people.insert(id, Person(household, born, arrived))
  days_here = Set.of(List.filled_by(final_day - arrived + 1, i => arrived + i))
  @ledger.residents[id] = Resident {
    born: days.date(born),
    household,
    latest_arrival: arrived,
    days_here,
  }
}

// Moves someone, or records that they left or came back.
fn World.change_someone(edit self) {
  (id, to, day) = (@pick(@ledger.residents.keys()), @pick(households), @any_day())
  kind = @rng.below(4)
  var person = @state.people.get(id) else panic("they were registered")
  edit resident = @ledger.residents[id]
  if kind == 0 and day >= resident.latest_arrival {
    person.leave(day)
    resident.days_here.retain(here => here < resident.latest_arrival)
    for here in resident.latest_arrival..=day { resident.days_here.add(here) }
  } else if kind == 1 and resident.days_here.all(here => here < day) {
    person.come_back(day)
    resident.latest_arrival = day
    for here in day..=final_day { resident.days_here.add(here) }
  } else {
    person.move_to(to, day)
    resident.household = to
  }

  @state.people.put(id, person)
}

fn World.reopen(edit self, through: Int, today: Int) {
  if @state.open_distribution() is some(number) {
    @saving(world => close(edit world.state, number))
  }

  planned = plan.make(@state, through, today)
  @ledger.check_plan(planned, today)
  if planned.parcels.is_empty() { return }
  @saving(world => { _ = open(edit world.state, planned, Moment.epoch()) })
}

fn World.collect(edit self, household: Str) {
  number = @state.open_distribution() else return
  parcel = @state.parcels.get((number, household)) else return
  if parcel.hand_over is not none { return }
  record = HandOver { at: Moment.epoch(), by: "di" }
  @saving(world => { _ = hand_over(edit world.state, number, household, record) })

  for entry in days_in(parcel) {
    expect not @ledger.covered.has(entry)
    @ledger.covered.add(entry)
  }

  for line in parcel.lines {
    @ledger.stock[line.food] -= line.packages
    @ledger.due_less_given[line.food] += line.due_grams - line.packages * line.package_grams
  }
}

// Makes one change, which has to pass the safeguards.
fn World.saving(edit self, change: fn(edit World) fails error.Error) {
  before = copy @state
  change(edit self)
  var tx = saved_state.fake_tx("di", Moment.epoch())
  saved_state.run_rules(before, @state, edit tx)
  expect tx.broken_rule is none
}

fn World.check_balances(self) {
  for food in foods {
    carried = @state.people.all().values().sum(person => person.carry.get(food) else 0)
    expect carried == @ledger.due_less_given[food]
    expect @state.foods.get(food)?.in_stock == @ledger.stock[food]
  }
}

fn new_world(seed: u32) -> World {
  var world = World { rng: random.new(seed) }
  for id in households {
    world.state.households.put(id, Household { priority: 1 + world.rng.below(2) })
  }

  for (id, package_grams) in [("maize", 2500), ("oil", 1), ("rice", 1000)] {
    world.state.foods.put(id, Food { package_grams })
    world.ledger.stock[id] = 0
    world.ledger.due_less_given[id] = 0
  }

  world.state.change_food("rice", rice => rice.substitutes.push(Substitute {
    food: "maize",
    grams_per_kg: 1150,
  }))

  world.set_scale(first_day)
  for _ in 0..6 { world.register() }
  world
}

test "through any history, each day is covered once and no gram is lost" (seed: u32) {
  set_time_limit(120s)
  var world = new_world(seed)
  for step in 0..100 {
    match world.rng.below(20) {
      0 => world.register()
      1 => world.set_scale(max(world.any_day(), first_day))
      2 | 3 => world.deliver(world.pick(["maize", "rice"]), world.rng.below(25))
      4 => world.deliver("oil", world.rng.below(9000))
      5..=7 => world.reopen(first_day + step / 2 + world.rng.below(8), today: first_day + step / 2)
      8..=13 => world.change_someone()
      else => world.collect(world.pick(households))
    }

    world.check_balances()
  }

  // With plenty of everything, all that is still owed is handed out. Oil comes by the gram, so no
  // parcel is empty, and it's dated the first day, so that those who left since can collect too.
  for food in foods { world.deliver(food, 1_000_000) }
  world.reopen(final_day, today: first_day)
  for id in households {
    if world.state.parcels.get((world.state.open_distribution() else 0, id)) is some(parcel) {
      for line in parcel.lines {
        expect line.due_grams == line.ration_grams and 2 * line.carried_out() < line.package_grams
      }
    }

    world.collect(id)
    expect world.ledger.owed_days(id, final_day) == []
  }

  world.check_balances()
}

// Drives random histories. It takes each step in both the real `State` and the ledger, and expects
// them to agree.
import error
import random
import server/saved_state
import ../days
import ../distribution { close, hand_over, open }
import ../food { Food, Substitute }
import ../late_parcel
import ../moves
import ../parcel { HandOver }
import ../person { Person }
import ../plan { Plan }
import ../scale { Band, Scale }
import ../state { Household, State }
import ./ledger {
  by_food, check_even_cuts, days_in, final_day, first_day, foods, households, Ledger, package_grams,
  Resident, substitutes,
}

pub data World {
  rng: random.Rng,
  state: State = State {},
  ledger: Ledger = Ledger {},
  opened: Plan? = none,
}

pub fn new_world(seed: u32) -> World {
  var world = World { rng: random.new(seed) }
  for id in households {
    priority = 1 + world.rng.below(2)
    world.state.households.put(id, Household { priority })
    world.ledger.priorities[id] = priority
  }

  for id, size in package_grams {
    world.state.foods.put(id, Food { package_grams: size })
    world.ledger.stock[id] = 0
    world.ledger.due_less_given[id] = 0
  }

  for (id, food, grams_per_kg) in substitutes {
    world.state.change_food(id, found => found.substitutes.push(Substitute { food, grams_per_kg }))
  }

  world.set_scale(first_day)
  for _ in 0..6 { world.register() }
  world
}

// A hundred random steps, and then enough of every food to settle all that is owed.
pub fn run_history(seed: u32, has_top_ups: Bool = false, has_late_parcels: Bool = false) {
  var world = new_world(seed)
  for step in 0..100 {
    match world.rng.below(20) {
      0 => world.register()
      1 => world.set_scale(max(world.any_day(), first_day))
      2 | 3 => world.deliver(world.pick(["maize", "rice", "wheat"]), world.rng.below(25))
      4 => world.deliver("oil", world.rng.below(9000))
      6 | 7 if has_top_ups and not world.ledger.short.is_empty() => {
        (_, number, _) = world.ledger.short.keys()[world.rng.below(world.ledger.short.size)]
        world.top_up(number, today: first_day + step / 2)
      }
      5..=7 => world.reopen(first_day + step / 2 + world.rng.below(8), today: first_day + step / 2)
      8..=13 => world.change_someone()
      else => world.collect(world.pick(households), today: first_day + step / 2)
    }

    if has_late_parcels { world.join_late(today: first_day + step / 2) }

    world.check_balances()
  }

  // With plenty of everything, all that is still owed is handed out. Oil comes by the gram, so no
  // parcel is empty, and it's dated the first day, so that those who left since can collect too.
  for food in foods { world.deliver(food, 1_000_000) }
  world.reopen(final_day, today: first_day)
  for id in households {
    if world.state.parcels.get((world.state.open_distribution() else 0, id)) is some(parcel) {
      for line in parcel.lines {
        expect line.due_grams == line.ration_grams and 2 * line.carried_out() < line.package_grams
      }
    }

    world.collect(id)
    expect world.ledger.owed_days(id, final_day) == []
  }

  world.check_balances()
  if has_top_ups { world.top_up_everything() }
}

fn World.pick(edit self, names: [Text]) -> Text { names[@rng.below(names.size)] }

fn World.any_day(edit self) -> Int { first_day - 5 + @rng.below(final_day - first_day) }

pub fn World.set_scale(edit self, from: Int) {
  var bands = List<Band>()
  for from_months in [0, 1, 6, 24] {
    var band = Band { from_months, grams: Map() }
    for food in foods {
      if food == "oil" or @rng.below(4) > 0 { band.grams[food] = 1 + @rng.below(300) }
    }

    bands.push(band)
  }

  @saving(world => world.state.scales.put(from, Scale { bands }))
  @ledger.scales[from] = bands
}

pub fn World.deliver(edit self, food: Str, packages: Int) {
  @saving(world => world.state.change_food(food, found => { found.in_stock += packages }))
  @ledger.stock[food] += packages
}

pub fn World.register(edit self) {
  (id, household, arrived) = ("p{@ledger.residents.size}", @pick(households), @any_day())
  born = arrived - [0, 20, 170, 720][@rng.below(4)] - @rng.below(10)
  person = Person(household, born, arrived)
  @saving(world => world.state.people.insert(id, person))
  days_here = Set.of(List.filled_by(final_day - arrived + 1, i => arrived + i))
  @ledger.residents[id] = Resident {
    born: days.date(born),
    household,
    latest_arrival: arrived,
    days_here,
  }
}

type Event = departure | comeback | move

fn World.change_someone(edit self) {
  (id, to, day) = (@pick(@ledger.residents.keys()), @pick(households), @any_day())
  events: [Event; 4] = [:departure, :comeback, :move, :move]
  @record(events[@rng.below(4)], id, to, day)
}

// A departure or a comeback that can't be on that day becomes a move.
fn World.record(edit self, event: Event, id: Text, to: Str, day: Int) {
  var person = @state.people.get(id) else panic("they were registered")
  edit resident = @ledger.residents[id]
  match event {
    :departure if day >= resident.latest_arrival => {
      person.leave(day)
      resident.days_here.retain(here => here < resident.latest_arrival)
      for here in resident.latest_arrival..=day { resident.days_here.add(here) }
    }
    :comeback if resident.days_here.all(here => here < day) => {
      person.come_back(day)
      resident.latest_arrival = day
      for here in day..=final_day { resident.days_here.add(here) }
    }
    :departure | :comeback | :move => return @move(id, to, today: day)
  }

  @saving(world => world.state.people.put(id, person))
}

pub fn World.move(edit self, id: Text, to: Str, today: Int) {
  along = moves.taken_along(@state, [id], to, today)
  expect along == @ledger.taken_along(id, to, today)
  for each in along + [id] {
    @saving(world => world.state.change_person(each, person => person.move_to(to, today)))
    @ledger.residents[each].household = to
  }
}

pub fn World.reopen(edit self, through: Int, today: Int, top_up_of: Int? = none) {
  if @state.open_distribution() is some(number) {
    @saving(world => close(edit world.state, number))
  }

  planned = plan.make(@state, through, today, top_up_of)
  @ledger.check_plan(planned, today)
  if planned.parcels.is_empty() { return }
  @saving(world => { _ = open(edit world.state, planned, Moment.epoch()) })

  @opened = planned
  @ledger.opened_with = @ledger.scales
  @ledger.picked.clear()
  for household in households {
    own = @ledger.own_rations(household, planned)
    for key, ration in own { @ledger.picked[key] = ration }
  }
}

fn World.top_up(edit self, number: Int, today: Int) {
  original = @state.distributions.get(number) else panic("it was opened")
  @reopen(original.through, today, top_up_of: number)
}

// Someone leaves or comes back, and joins a household that is then added. It takes that to be in
// two parcels of one distribution, which the other steps hardly ever bring about.
fn World.join_late(edit self, today: Int) {
  (id, to) = (@pick(@ledger.residents.keys()), @pick(households))
  @record(if @rng.below(2) == 0 { :departure } else { :comeback }, id, to, today)
  @move(id, to, today)
  @deliver("oil", @rng.below(900))
  @add_late(to, today)
}

fn World.add_late(edit self, household: Str, today: Int) {
  number = @state.open_distribution() else return
  planned = @opened else panic("one is open")
  if planned.top_up_of is not none { return @expect_refused(household, today, "is_top_up") }
  if @state.parcels.has((number, household)) {
    return @expect_refused(household, today, "already_has_parcel")
  }

  if not @ledger.has_anyone_here(household, today) {
    return @expect_refused(household, today, "nothing_to_distribute")
  }

  // It goes by the rations of the opening, and as if those in waiting parcels had no household.
  others = @state.parcels.all().under(number).values()
  var seen = Ledger { ..copy @ledger, scales: @ledger.opened_with }
  for id in others.filter(each => each.hand_over is none).flat_map(each => each.people()) {
    seen.residents[id].household = ""
  }

  lines = seen.late_lines(seen.need(household, planned), others) catch refusal {
    return @expect_refused(household, today, refusal.name)
  }

  @saving(world => {
    _ = late_parcel.add(edit world.state, number, household, today)
  })

  added = @state.parcels.get((number, household)) else panic("it was added")
  expect added.lines == lines and days_in(added) == seen.listed_days(household, planned)
  check_even_cuts(others + [added])
  for key, ration in seen.own_rations(household, planned) { @ledger.picked[key] = ration }
}

fn World.expect_refused(edit self, household: Str, today: Int, code: Str) {
  _ = late_parcel.add(edit @state, @state.distributions.size(), household, today) catch e {
    expect e.code == code
    return
  }

  expect false
}

pub fn World.collect(edit self, household: Str, today: Int = first_day) {
  number = @state.open_distribution() else return
  parcel = @state.parcels.get((number, household)) else return
  if parcel.hand_over is not none { return }
  record = HandOver { at: Moment.epoch() + 24h * today, by: "di" }
  is_anyone_here = @ledger.has_anyone_here(household, today)
    or parcel.people().any(id => @ledger.residents[id].days_here.any(day => day >= today))
  if not is_anyone_here {
    expect hand_over(edit @state, number, household, record) fails error.Error {
      code: "all_left",
      ..,
    }

    return
  }

  @saving(world => { _ = hand_over(edit world.state, number, household, record) })

  original = @state.top_up_of(number) else number
  if original == number {
    for entry in days_in(parcel) {
      expect not @ledger.covered.has(entry)
      @ledger.covered.add(entry)
      @ledger.covered_by.get_or_insert(number, []).push(entry)
    }
  }

  @ledger.split_shortfalls(original, parcel, is_top_up: original != number)

  // A food may have no line because its people's carries cancel out, and those are pooled too.
  for food in foods {
    lines = parcel.lines.filter(line => line.food == food)
    @ledger.stock[food] -= lines.sum(line => line.packages)
    short = lines.sum(line => line.due_grams - line.packages * line.package_grams)
    @ledger.due_less_given[food] += short

    var left = short
    for id in parcel.people() { left += @ledger.carry.swap_remove((id, food)) else 0 }
    for at, share in parcel.shares {
      @ledger.carry[(share.person, food)] = (left - at).ceil_div(parcel.shares.size)
    }
  }
}

// Makes one change, which has to pass the safeguards.
fn World.saving(edit self, change: fn(edit World) fails error.Error) {
  before = copy @state
  change(edit self)
  var tx = saved_state.fake_tx("di", Moment.epoch())
  saved_state.run_rules(before, @state, edit tx)
  expect tx.broken_rule is none
}

fn World.check_shortfalls(self) {
  var stored = Map<(Text, Int, Text), Int>(), totals = Map<(Int, Text), Int>()
  for ((id, number), each) in @state.shortfalls.all().to_list() {
    expect not each.grams.is_empty()
    for food, short in each.grams {
      stored[(id, number, food)] = short
      totals.get_or_insert((number, food), 0) += short
    }
  }

  expect stored == @ledger.short
  expect Map.of_pairs(@state.short_totals.all().to_list()) == totals
}

pub fn World.check_balances(self) {
  @check_shortfalls()
  for (id, person) in @state.people.all().to_list() {
    expect by_food(food => person.carry.get(food) else 0)
      == by_food(food => @ledger.carry.get((id, food)) else 0)
  }

  picked = @state.parcels.all().under(@state.open_distribution() else 0).values()
  waiting = picked.filter(parcel => parcel.hand_over is none).flat_map(parcel => parcel.lines)
  for food in foods {
    expect @state.foods.get(food)?.reserved
      == waiting.filter(line => line.food == food).sum(line => line.packages)

    carried = @state.people.all().values().sum(person => person.carry.get(food) else 0)
    expect carried == @ledger.due_less_given[food]
    expect @state.foods.get(food)?.in_stock == @ledger.stock[food]
  }
}

// Oil comes by the gram and has no substitute. So once every cut is made up, the oil that has left
// the warehouse is just the rations of the days that were covered.
fn World.top_up_everything(edit self) {
  for number in @ledger.covered_by.keys() {
    @top_up(number, today: first_day)
    for id in households { @collect(id) }
    @check_balances()
  }

  var rations = 0, given = 0
  for ((number, _), parcel) in @state.parcels.all().to_list() {
    if parcel.hand_over is none { continue }
    for line in parcel.lines.filter(each => each.food == "oil") {
      if @state.top_up_of(number) is none { rations += line.ration_grams }
      given += line.packages
    }
  }

  // A household whose people all left before the first day can't collect.
  uncollected = @ledger.short.entry_list().filter(each => {
    each.key.2 == "oil"
      and not @ledger.has_anyone_here(@ledger.residents[each.key.0].household, first_day)
  })

  expect given + uncollected.sum(each => each.value) == rations
}

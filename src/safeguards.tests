// These tests break each safeguard on purpose. The routes never do, so nothing else would notice
// if one were weakened.
import ./days { Period }
import ./distribution
import ./food { Food }
import ./late_parcel
import ./parcel { HandOver, Line }
import ./plan
import ./scale { Amounts, Band, Scale }
import ./state { Household }

const at_the_desk = HandOver { at: Moment.epoch(), by: "di" }

// Ann is alone in "h", and there are 9 kg of rice. No distribution has been opened yet.
fn unopened_camp() -> State {
  var state = State {}
  state.households.put("h", Household { priority: 1 })
  state.people.put("ann", Person("h", born: 0, arrived: 0) catch _ { panic("that's in order") })
  state.foods.put("rice", Food { package_grams: 1000, in_stock: 9 })
  state.scales.put(1, Scale {
    bands: [Band { from_months: 0, grams: Map.of_pairs([("rice", 400)]) }],
  })

  state
}

// Ann's parcel is waiting. It has 2 kg of rice for days 1 to 4, when she is due 1,600 g.
fn waiting_camp() -> State {
  var state = unopened_camp()
  open(edit state)
  state
}

// Ann and Bo's parcel is waiting. It has 1 kg of rice, and leaves each of them 1,100 g short.
fn short_camp() -> State {
  var state = unopened_camp()
  state.people.put("bo", state.people.get("ann") else panic("she's there"))
  state.change_food("rice", rice => { rice.in_stock = 1 })
  open(edit state)
  state
}

// Their top-up is waiting. It has another 1 kg, and leaves each of them 600 g short.
fn topping_up() -> State {
  var state = short_camp()
  give(edit state)
  close(edit state)
  state.change_food("rice", rice => { rice.in_stock = 1 })
  open(edit state, top_up_of: 1)
  state
}

fn open(edit state: State, top_up_of: Int? = none) {
  planned = plan.make(state, through: 4, today: 1, top_up_of)
  _ = distribution.open(edit state, planned, Moment.epoch()) catch _ { panic("none is open") }
}

// Hands over the parcel of "h" in the latest distribution.
fn give(edit state: State) {
  number = state.distributions.size()
  _ = distribution.hand_over(edit state, number, "h", at_the_desk) catch _ { panic("it's waiting") }
}

fn close(edit state: State) {
  distribution.close(edit state, 1) catch _ { panic("it exists") }
}

fn receive(edit state: State, first: Int, last: Int) {
  state.change_person("ann", ann => ann.receive([Period { first, last }], ann.carry))
}

// Returns the first rule that the edit breaks, or "" if there is none.
fn broken_by(before: State, make_edit: fn(edit State)) -> Text {
  var after = copy before, tx = saved_state.fake_tx("di", Moment.epoch())
  make_edit(edit after)
  saved_state.run_rules(before, after, edit tx)
  if tx.broken_rule is some(rule) { "{rule}" } else { "" }
}

test "a true hand-over breaks no rule" { expect broken_by(waiting_camp(), give) == "" }

test "everyone is in a household that exists" {
  expect broken_by(waiting_camp(), state => state.households.remove("h")).contains("household")
  expect broken_by(waiting_camp(), state => state.change_person("ann", ann => ann.move_to("x", 1)))
    .contains("household")
}

fn broken_by_leaving(before: State, ids: [Str], last: Int) -> Text {
  broken_by(
    before,
    state => for id in ids {
      state.change_person(id, person => person.leave(last) catch _ { panic("they had arrived") })
    },
  )
}

test "a new departure replaces no last day that is on record" {
  var state = unopened_camp(), bo = Person("h", born: 0, arrived: 0)
  bo.leave(3)
  state.people.put("bo", bo)
  expect broken_by_leaving(state, ["ann", "bo"], 5).contains("replaces no last day")
  expect broken_by_leaving(state, ["ann", "bo"], 3) == ""
  expect broken_by_leaving(state, ["bo"], 5) == ""
}

test "one distribution is open at a time" {
  first = waiting_camp().distributions.get(1) else panic("it was opened")
  expect broken_by(waiting_camp(), state => state.distributions.put(2, first)).contains("at a time")
}

test "a distribution is only ever closed, and not altered, removed or opened again" {
  first = waiting_camp().distributions.get(1) else panic("it was opened")
  altered = Distribution { ..first, through: 9, is_open: each(true, false) }
  expect broken_by(waiting_camp(), state => state.distributions.put(1, altered))
    .contains("at a time")
  expect broken_by(waiting_camp(), state => state.distributions.remove(1)).contains("at a time")

  var lapsed = waiting_camp()
  close(edit lapsed)
  expect broken_by(lapsed, state => state.distributions.put(1, first)).contains("at a time")
}

// Gives the latest distribution another parcel, and leaves its totals alone.
fn slip_in_parcel(edit state: State) {
  picked = waiting_camp().parcels.get((1, "h")) else panic("it was picked")
  state.parcels.put((state.distributions.size(), "g"), picked)
  state.change_food("rice", rice => {
    rice.in_stock += 2
    rice.reserved += 2
  })
}

test "no parcel is added to a closed distribution or a top-up, or without being counted" {
  var lapsed = waiting_camp()
  close(edit lapsed)
  expect broken_by(each(lapsed, topping_up()), slip_in_parcel).contains("never changes")
  expect broken_by(waiting_camp(), slip_in_parcel).contains("totals")
}

// Adds a parcel for Cy, who has just arrived, and then alters the distribution.
fn broken_by_adding(spoil: fn(edit Distribution)) -> Text {
  broken_by(waiting_camp(), state => {
    state.households.put("g", Household { priority: 1 })
    state.people.put("cy", Person("g", born: 0, arrived: 0) catch _ { panic("that's in order") })
    _ = late_parcel.add(edit state, 1, "g", today: 1) catch _ { panic("there is rice") }
    expect state.distributions.update(1, opened => spoil(edit opened))
  })
}

test "a late parcel moves its distribution's totals by what it holds, and nothing else there" {
  expect broken_by_adding(_ => {}) == ""
  expect broken_by_adding(opened => { opened.summary.parcels += 1 }).contains("totals")
  expect broken_by_adding(opened => { opened.summary.packages["rice"] -= 1 }).contains("totals")
  expect broken_by_adding(opened => opened.summary.groups.clear()).contains("at a time")
  expect broken_by_adding(opened => { opened.is_open = false }).contains("at a time")
  expect broken_by(waiting_camp(), state => {
    _ = state.distributions.update(1, opened => { opened.summary.packages["rice"] += 1 })
  }).contains("totals")
}

type Step = opening | giving | closing

test "opening, handing over and closing each leave just the waiting packages set aside" {
  (step, slip) = (each(Step.all), each(0, 1))
  broken = broken_by(if step is :opening { unopened_camp() } else { waiting_camp() }, state => {
    match step {
      :opening => open(edit state)
      :giving => give(edit state)
      :closing => close(edit state)
    }

    state.change_food("rice", rice => { rice.reserved += slip })
  })

  expect if slip == 0 { broken == "" } else { broken.contains("set aside") }
}

test "a waiting parcel's packages can't be freed, or left out of what is set aside" {
  expect broken_by(waiting_camp(), state => state.change_food("rice", rice => {
    rice.reserved -= 1
  })).contains("set aside")

  expect broken_by(waiting_camp(), state => state.foods.remove("rice")).contains("set aside")
  expect broken_by(unopened_camp(), state => {
    open(edit state)
    _ = state.parcels.update((1, "h"), parcel => { parcel.lines[0].packages = 10 })
  }).contains("set aside")
}

test "a picking list's totals are those of its parcels" {
  expect broken_by(unopened_camp(), state => {
    open(edit state)
    _ = state.distributions.update(1, opened => { opened.summary.packages["rice"] = 10 })
  }).contains("totals")
}

test "a receipt is never changed or removed" {
  var given = waiting_camp()
  give(edit given)
  expect broken_by(given, state => state.parcels.remove((1, "h"))).contains("never changes")
  expect broken_by(given, state => {
    _ = state.parcels.update((1, "h"), parcel => {
      parcel.hand_over = HandOver { ..at_the_desk, by: "x" }
    })
  }).contains("never changes")
}

test "a hand-over covers no day twice, and no extra day" {
  expect broken_by(waiting_camp(), state => {
    give(edit state)
    receive(edit state, 5, 5)
  }).contains("covers its days")

  var covered = waiting_camp(), given = waiting_camp()
  receive(edit covered, 1, 1)
  give(edit given)
  expect broken_by(covered, state => {
    state.people.put("ann", given.people.get("ann") else panic("she's there"))
    state.parcels.put((1, "h"), given.parcels.get((1, "h")) else panic("it's there"))
  }).contains("covers its days")
}

// Hands over a parcel that a faulty plan picked, and returns the rule that this breaks.
fn broken_by_giving(before: State, spoil: fn(edit Parcel)) -> Text {
  var state = copy before
  expect state.parcels.update((1, "h"), parcel => spoil(edit parcel))
  broken_by(state, give)
}

fn broken_by_days(state: State, runs: [(Int, Int)]) -> Text {
  periods = runs.map(((first, last)) => Period { first, last })
  broken_by_giving(state, parcel => { parcel.shares[0].periods = periods })
}

test "a parcel lists no day twice, and nobody twice" {
  expect broken_by_days(waiting_camp(), [(1, 2), (2, 4)]).contains("covers its days")
  expect broken_by_days(waiting_camp(), [(3, 4), (1, 2)]).contains("covers its days")
  expect broken_by_giving(waiting_camp(), parcel => parcel.leavers.push("ann"))
    .contains("covers its days")
}

test "a hand-over skips no day that is owed" {
  expect broken_by_days(waiting_camp(), [(2, 4)]).contains("skips")
  expect broken_by_days(waiting_camp(), [(1, 1), (3, 4)]).contains("skips")
  expect broken_by_days(waiting_camp(), [(1, 2), (3, 4)]) == ""

  var covered = waiting_camp()
  receive(edit covered, 1, 1)
  expect broken_by_days(covered, [(2, 4)]) == ""
  expect broken_by_days(covered, [(3, 4)]).contains("skips")
}

test "a hand-over may skip an absence, and no day on either side of it" {
  var absent = waiting_camp(), ann = Person("h", born: 0, arrived: 0)
  ann.leave(2)
  ann.come_back(4)
  absent.people.put("ann", ann)
  expect broken_by_days(absent, [(1, 2), (4, 5)]) == ""
  expect broken_by_days(absent, [(1, 1), (4, 5)]).contains("skips")
  expect broken_by_days(absent, [(1, 2), (5, 5)]).contains("skips")
  expect broken_by_days(absent, [(4, 5)]).contains("skips")
}

test "a hand-over loses no gram" {
  loses_carry = each(true, false)
  expect broken_by(waiting_camp(), state => {
    give(edit state)
    if loses_carry {
      state.change_person("ann", ann => ann.clear_carry())
    } else {
      state.change_food("rice", rice => { rice.in_stock -= 1 })
    }
  }).contains("carried forward")
}

test "a hand-over loses no gram of a food that isn't in the parcel" {
  oil: Amounts = Map.of_pairs([("oil", 30)])
  var state = waiting_camp()
  state.foods.put("oil", Food { package_grams: 500, in_stock: 9 })
  expect broken_by(state, give) == ""
  expect broken_by(state, after => {
    give(edit after)
    after.change_food("oil", food => { food.in_stock -= 1 })
  }).contains("carried forward")

  // The parcel has no line for the oil that Ann is owed.
  state.change_person("ann", ann => ann.receive([Period { first: 0, last: 0 }], oil))
  expect broken_by(state, give).contains("carried forward")
}

test "a hand-over makes up no carry" {
  oil_grams = each(0, 30)
  var ann = Person("h", born: 0, arrived: 0)
  ann.receive([Period { first: 1, last: 4 }], Map.of_pairs([("oil", oil_grams), ("rice", -400)]))
  broken = broken_by(waiting_camp(), state => {
    give(edit state)
    state.people.put("ann", ann)
  })

  expect if oil_grams == 0 { broken == "" } else { broken.contains("carried forward") }
}

test "a receipt shows the real carry, the real package size, and each food once" {
  expect broken_by_giving(waiting_camp(), parcel => {
    parcel.lines[0].carried_in += 100
    parcel.lines[0].due_grams -= 100
  }).contains("carried forward")

  expect broken_by_giving(waiting_camp(), parcel => { parcel.lines[0].package_grams = 900 })
    .contains("carried forward")
  expect broken_by_giving(waiting_camp(), parcel => {
    parcel.lines.push(Line { ..parcel.lines[0], due_grams: 0, packages: 0 })
  }).contains("carried forward")
}

test "only a hand-over changes covered days or carry" {
  expect broken_by(waiting_camp(), state => receive(edit state, 1, 4)).contains("only a hand-over")

  var given = waiting_camp()
  give(edit given)
  expect broken_by(given, state => state.change_person("ann", ann => ann.clear_carry()))
    .contains("only a hand-over")

  // This also uncovers her days, which `State.rules` would report first.
  var removed = copy given, tx = saved_state.fake_tx("di", Moment.epoch())
  removed.people.remove("ann")
  check_change(given, removed, edit tx)
  expect tx.broken_rule is some(rule) and "{rule}".contains("only a hand-over")
}

test "a covered day stays covered" {
  var less = waiting_camp(), more = waiting_camp(), removed = waiting_camp()
  receive(edit less, 1, 3)
  receive(edit more, 1, 4)
  removed.people.remove("ann")
  expect keeps_days_covered(waiting_camp(), less) and keeps_days_covered(less, more)
  for after in [waiting_camp(), less, removed] {
    expect not keeps_days_covered(more, after)
    expect broken_by(more, state => { state = copy after }).contains("stays covered")
  }
}

test "a parcel isn't handed over once its distribution is closed" {
  var lapsed = waiting_camp()
  close(edit lapsed)
  expect broken_by(lapsed, state => {
    _ = state.parcels.update((1, "h"), parcel => { parcel.hand_over = at_the_desk })
  }).contains("handed over once")
}

test "the first day of rations can be corrected until food is being handed out" {
  var lapsed = waiting_camp(), given = waiting_camp()
  close(edit lapsed)
  give(edit given)
  close(edit given)
  expect broken_by(lapsed, state => state.scales.remove(1)) == ""
  for before in [waiting_camp(), given] {
    scale = before.scales.get(1) else panic("it was set")
    expect broken_by(before, state => state.scales.remove(1)).contains("began")
    expect broken_by(before, state => state.scales.put(0, scale)).contains("began")
    expect broken_by(before, state => state.scales.put(2, scale)) == ""
  }
}

// Keeps the distribution's total in step.
fn add_shortfall(edit state: State, id: Str, grams: Int) {
  expect state.shortfalls.update((id, 1), shortfall => { shortfall.grams["rice"] += grams })
  expect state.short_totals.update((1, "rice"), total => { total += grams })
}

test "a hand-over leaves just the shortfall that its receipt shows" {
  slip = each(-1, 0, 1)
  broken = broken_by(each(short_camp(), topping_up()), state => {
    give(edit state)
    add_shortfall(edit state, "ann", slip)
  })

  expect if slip == 0 { broken == "" } else { broken.contains("shows the shortfalls") }
}

test "a top-up counts just what its people were short of, and leaves none of them shorter" {
  var stale = topping_up()
  add_shortfall(edit stale, "ann", each(-1, 1))
  expect broken_by(stale, give).contains("shows the shortfalls")
  expect broken_by(topping_up(), state => {
    give(edit state)
    add_shortfall(edit state, "ann", 501)
    add_shortfall(edit state, "bo", -501)
  }).contains("never grows")
}

// Ann is 600 g short for days 1 to 4. Her late parcel leaves her as short again, for days 6 to 9.
fn short_twice() -> State {
  var state = unopened_camp(), ann = Person("h", born: 0, arrived: 0)
  ann.leave(4)
  state.people.put("ann", ann)
  state.change_food("rice", rice => { rice.in_stock = 1 })
  _ = distribution.open(edit state, plan.make(state, through: 9, today: 1), Moment.epoch())
  give(edit state)

  ann = state.people.get("ann") else panic("she's there")
  ann.come_back(6)
  ann.move_to("g", 6)
  state.people.put("ann", ann)
  state.households.put("g", Household { priority: 1 })
  state.change_food("rice", rice => { rice.in_stock = 1 })
  _ = late_parcel.add(edit state, 1, "g", today: 6)
  state
}

test "a second parcel in one distribution keeps the grams and the days of the first's shortfall" {
  (slip, drops_days, rule) =
    each((0, false, ""), (-600, false, "shows the shortfalls"), (0, true, "same days"))
  broken = broken_by(short_twice(), state => {
    _ = distribution.hand_over(edit state, 1, "g", at_the_desk) catch _ { panic("it's waiting") }
    add_shortfall(edit state, "ann", slip)
    if drops_days {
      expect state.shortfalls.update(("ann", 1), short => short.periods.truncate(1))
    }
  })

  expect if rule == "" { broken == "" } else { broken.contains(rule) }
}

test "a top-up covers no days" {
  expect broken_by(topping_up(), state => {
    give(edit state)
    receive(edit state, 5, 5)
  }).contains("covers no days")
}

test "shortfalls, their totals and the rations that they're split by can't be altered" {
  before = topping_up()
  expect broken_by(before, state => add_shortfall(edit state, "ann", -1))
    .contains("only a hand-over")
  expect broken_by(before, state => state.short_totals.remove((1, "rice")))
    .contains("total shortfall")
  expect broken_by(before, state => state.picked_scales.remove(1)).contains("picked by")
}

// Runs long random histories beside a plain ledger, which has an entry for each person and day.
import random
import time { Date }
import server/saved_state
import ./days
import ./food { Food, Substitute }
import ./late_parcel
import ./moves
import ./parcel { Line }
import ./person { Person }
import ./scale { Band, Scale }
import ./state { Household }

// The histories take place from 2027-02-01 to 2027-04-01.
const first_day = 20_850
const final_day = 20_909

const households: List<Text> = ["a", "b", "c", "d", "e"]

// In order of id, which is the order in which a group is served its foods.
const package_grams: Map<Text, Int> =
  Map.of_pairs([("maize", 2500), ("oil", 1), ("rice", 1000), ("wheat", 400)])

const foods: List<Text> = package_grams.keys()

// Each food, a substitute for it and that one's grams per kilogram, in the order that they're used.
const substitutes: List<(Text, Text, Int)> = [
  ("maize", "wheat", 900),
  ("rice", "maize", 1150),
  ("rice", "wheat", 1333),
]

data Resident { born: Date, household: Text, latest_arrival: Int, days_here: Set<Int> }

type Ledger {
  residents: Map<Text, Resident> = Map(),
  scales: Map<Int, List<Band>> = Map(),
  opened_with: Map<Int, List<Band>> = Map(),  // the open distribution's scales
  covered: Set<(Text, Int)> = Set(),
  covered_by: Map<Int, List<(Text, Int)>> = Map(),  // the same entries, by distribution
  due_less_given: Map<Text, Int> = Map(),
  stock: Map<Text, Int> = Map(),
  priorities: Map<Text, Int> = Map(),
  carry: Map<(Text, Text), Int> = Map(),       // by person and food
  picked: Map<(Text, Text), Int> = Map(),      // the same, with the open distribution's rations
  short: Map<(Text, Int, Text), Int> = Map(),  // by person, distribution and food
}

fn age_in_months(born: Date, on: Date) -> Int {
  is_month_end = on.plus_days(1)?.day == 1
  months = (on.year - born.year) * 12 + on.month - born.month
  if on.day >= born.day or is_month_end { months } else { months - 1 }
}

fn Ledger.daily_grams(self, id: Str, day: Int, food: Str) -> Int {
  since = @scales.keys().filter(from => from <= day).max() else panic("rations have begun")
  age = age_in_months(@residents[id].born, days.date(day))
  band = @scales[since].last_where(band => band.from_months <= age) else panic("nobody is unborn")
  band.grams.get(food) else 0
}

fn Ledger.owed_days(self, household: Str, through: Int) -> List<(Text, Int)> {
  var owed = List<(Text, Int)>()
  for id, resident in @residents {
    for day in first_day..=through {
      is_here = resident.household == household and resident.days_here.has(day)
      if is_here and not @covered.has((id, day)) { owed.push((id, day)) }
    }
  }

  owed.sorted()
}

// The days that a household's parcel in this plan would list.
fn Ledger.listed_days(self, household: Str, planned: Plan) -> List<(Text, Int)> {
  original = planned.top_up_of else return @owed_days(household, planned.through)
  listed = (@covered_by.get(original) else return []).filter(((id, _)) => {
    @residents[id].household == household and foods.any(food => @short.has((id, original, food)))
  })

  listed.sorted()
}

// The ration in this plan of each of a household's people, by person and food.
fn Ledger.own_rations(self, household: Str, planned: Plan) -> Map<(Text, Text), Int> {
  var rations = Map<(Text, Text), Int>()
  for (id, day) in @listed_days(household, planned) {
    for food in foods {
      if planned.top_up_of is some(original) {
        rations[(id, food)] = @short.get((id, original, food)) else 0
      } else {
        rations.get_or_insert((id, food), 0) += @daily_grams(id, day, food)
      }
    }
  }

  rations
}

fn Ledger.has_anyone_here(self, household: Str, today: Int) -> Bool {
  @residents.any(
    (_, each) => each.household == household and each.days_here.any(day => day >= today)
  )
}

// The rest of a household goes along with the last of its people who haven't left.
fn Ledger.taken_along(self, id: Text, to: Str, today: Int) -> List<Text> {
  from = @residents[id].household
  members = @residents.keys().filter(each => @residents[each].household == from)
  here = members.filter(each => @residents[each].days_here.any(day => day > today))
  if from != to and here == [id] { members.filter(each => each != id).sorted() } else { [] }
}

// What one household is owed of each food, and what it's due after any cut.
data Need {
  household: Text,
  ration: Map<Text, Int>,
  carry: Map<Text, Int>,
  due: Map<Text, Int>,
  short: Map<Text, Int> = Map(),
  packages: Map<Text, Int> = by_food(_ => 0),
  is_supplied: Bool = false,  // with some food that earlier groups didn't use up
}

fn by_food(amount: fn(Text) -> Int) -> Map<Text, Int> {
  Map.of(foods, food => (food, amount(food)))
}

fn Ledger.need(self, household: Str, planned: Plan) -> Need {
  (owed, own) = (@listed_days(household, planned), @own_rations(household, planned).entry_list())
  carriers = @residents.keys().filter(id => {
    last_here = @residents[id].days_here.keys().max() else panic("they arrived")
    is_gone =
      last_here < final_day and @covered.any(((person, day)) => person == id and day >= last_here)
    @residents[id].household == household and (is_gone or owed.any(((person, _)) => person == id))
  })

  Need {
    household,
    ration: by_food(food => own.filter(each => each.key.1 == food).sum(each => each.value)),
    carry: by_food(food => carriers.sum(id => @carry.get((id, food)) else 0)),
    due: by_food(_ => 0),
  }
}

fn share_out(edit group: [Need], food: Str, supplied: Int, toward: Str) {
  total = group.sum(need => need.ration[toward])
  for edit need in group {
    if supplied > 0 { need.due[food] += need.ration[toward] * supplied / total }
  }
}

fn shared_out(group: [Need], food: Str, supplied: Int, toward: Str) -> List<Need> {
  var tried = copy group
  share_out(edit tried, food, supplied, toward)
  tried
}

fn Need.owed(self, food: Str) -> Int { @due[food] + @carry[food] }

// What a group draws on a food, once `supplied` grams of it have been shared out. Those that didn't
// divide evenly count with the amounts that are under half a package.
fn draw(group: [Need], food: Str, supplied: Int) -> Int {
  size = package_grams[food]
  owed = group.map(need => need.owed(food))
  unshared = supplied - group.sum(need => need.due[food])
  owed.filter(each => 2 * each >= size).sum()
    + max(owed.filter(each => 2 * each < size).sum() + unshared, 0)
}

// Serves one group from the grams that are `left`.
fn serve(edit group: [Need], edit left: Map<Text, Int>) {
  var missing = by_food(food => group.sum(need => need.ration[food])), used = by_food(_ => 0)
  for (food, given, grams_per_kg) in foods.map(own => (copy own, copy own, 1000)) + substitutes {
    wanted = (missing[food] * grams_per_kg + 999) / 1000
    var room = 0
    for bit in reverse 0..30 {
      more = room + (1 << bit)
      if more > wanted { continue }
      if draw(shared_out(group, given, more, food), given, used[given] + more) <= left[given] {
        room = more
      }
    }

    // Where advances set the limit, grams that give nobody more aren't supplied.
    if room < min(wanted, left[given] - used[given] - group.sum(need => need.carry[given])) {
      largest = shared_out(group, given, room, food)
      while room > 0 and shared_out(group, given, room - 1, food) == largest { room -= 1 }
    }

    replaced = min(missing[food], room * 1000 / grams_per_kg)
    supplied = (replaced * grams_per_kg + 999) / 1000
    share_out(edit group, given, supplied, toward: food)
    missing[food] -= replaced
    used[given] += supplied
  }

  total = by_food(food => group.sum(need => need.ration[food]))
  for edit need in group {
    need.short = by_food(food => if missing[food] == 0 {
      0
    } else {
      (need.ration[food] * missing[food]).ceil_div(total[food])
    })

    need.is_supplied = foods.any(food => min(need.due[food], left[food]) > 0)
  }

  left = by_food(food => max(left[food] - draw(group, food, used[food]), 0))
}

// Rounds one group from the packages on the `shelf`, and gives them back one at a time.
fn round_group(edit group: [Need], edit shelf: Map<Text, Int>) {
  for food, size in package_grams {
    for edit need in group {
      if need.is_supplied {
        need.packages[food] = max(need.owed(food) + size / 2, 0) / size
      }
    }

    last_first = List.filled_by(group.size, i => group.size - 1 - i)
    favored_first = last_first.sorted_by(i => group[i].owed(food) - group[i].packages[food] * size)
    shelf[food] -= group.sum(need => need.packages[food])
    while shelf[food] < 0 {
      for i in favored_first {
        if group[i].packages[food] == 0 or shelf[food] == 0 { continue }
        group[i].packages[food] -= 1
        shelf[food] += 1
      }
    }
  }
}

// Shares the stock as NOTES.md says, among all the households that are owed days or a top-up.
fn Ledger.needs(self, planned: Plan, today: Int) -> List<Need> {
  owing = households.filter(id => @has_anyone_here(id, today) and @listed_days(id, planned) != [])
  var needs = List<Need>(), left = by_food(_ => Int.max_value()), shelf = copy @stock
  for priority in 1..=2 {
    for food in foods {
      left[food] = min(left[food], shelf[food] * package_grams[food])
    }

    var group = owing.filter(id => @priorities[id] == priority).map(id => @need(id, planned))
    serve(edit group, edit left)
    round_group(edit group, edit shelf)
    needs.append(group)
  }

  needs
}

fn days_in(parcel: Parcel) -> List<(Text, Int)> {
  var listed = List<(Text, Int)>()
  for share in parcel.shares {
    for period in share.periods {
      for day in period.first..=period.last { listed.push((share.person, day)) }
    }
  }

  listed
}

fn lines_for(parcel: Parcel, food: Str) -> List<Line> {
  parcel.lines.filter(line => line.food == food)
}

fn grams(parcel: Parcel, food: Str) -> (Int, Int) {
  line = parcel.lines.first_where(line => line.food == food) else return (0, 0)
  (line.ration_grams, line.due_grams)
}

fn Ledger.split_shortfalls(edit self, number: Int, parcel: Parcel, is_top_up: Bool) {
  ids = parcel.shares.map(share => share.person).sorted()
  for line in parcel.lines.filter(each => each.ration_grams > 0) {
    short = short_on(line)
    own = ids.map(id => @picked[(id, line.food)])
    var spare = short - own.sum(ration => short * ration / line.ration_grams)
    for at, ration in own {
      extra = if ration > 0 { min(spare, 1) } else { 0 }
      spare -= extra
      part = short * ration / line.ration_grams + extra
      expect part <= ration
      edit total = @short.get_or_insert((ids[at], number, line.food), 0)
      total = if is_top_up { part } else { total + part }
    }
  }

  @short.retain((_, part) => part > 0)
}

fn Ledger.check_plan(self, planned: Plan, today: Int) {
  owing =
    households.count(id => @has_anyone_here(id, today) and not @listed_days(id, planned).is_empty())
  expect owing == planned.parcels.size + planned.summary.deferred_households

  needs = @needs(planned, today)
  for (household, parcel) in planned.parcels {
    need = needs.first_where(each => each.household == household) else panic("it's owed days")
    expect by_food(food => grams(parcel, food).1) == need.due and need.is_supplied
    for line in parcel.lines {
      expect line.short_grams == need.short[line.food] and line.packages == need.packages[line.food]
    }

    expect days_in(parcel) == @listed_days(household, planned)
    expect by_food(food => grams(parcel, food).0) == need.ration
  }

  with_packages = planned.parcels.filter(each => each.1.lines.any(line => line.packages > 0))
  for need in needs.filter(each => each.is_supplied) {
    // The supplied households of a group all get parcels if one gets a package, and else none do.
    expect planned.parcels.any(((household, _)) => household == need.household)
      == with_packages.any(((other, _)) => @priorities[other] == @priorities[need.household])

    // One has no package only if each food rounds to nothing, or has run out.
    if with_packages.any(((household, _)) => household == need.household) { continue }
    for food in foods {
      expect 2 * (need.due[food] + need.carry[food]) < package_grams[food]
        or (planned.summary.packages.get(food) else 0) == @stock[food]
    }
  }

  for food in foods {
    expect (planned.summary.packages.get(food) else 0) == needs.sum(need => need.packages[food])
    expect planned.parcels.sum(each => lines_for(each.1, food).sum(line => line.packages))
      <= @stock[food]

    for _, group in planned.parcels.group_by(each => each.1.priority) {
      lines = group.flat_map(each => lines_for(each.1, food))
      for line in lines.filter(each => each.packages > 0) {
        expect lines.all(other => other.carried_out() <= line.carried_out() + line.package_grams)
      }
    }
  }

  // These two foods stand in for no other, so what is due is just the ration after its cut.
  for food in ["oil", "rice"] {
    for (_, a) in planned.parcels {
      (ration_a, due_a) = grams(a, food)
      expect due_a <= ration_a
      for (_, b) in planned.parcels {
        (ration_b, due_b) = grams(b, food)
        if a.priority == b.priority { expect due_a * ration_b <= (due_b + 1) * ration_a }
      }
    }
  }
}

// The lines of a household's late parcel, beside the `others` of its distribution, or its refusal.
fn Ledger.late_lines(self, need: Need, others: [Parcel]) -> List<Line> {
  reserved = others.filter(each => each.hand_over is none).flat_map(each => each.lines)
  free = by_food(
    food => @stock[food] - reserved.filter(line => line.food == food).sum(line => line.packages)
  )

  peers = others.filter(each => each.priority == @priorities[need.household])
  rationed = peers.flat_map(each => each.lines).filter(line => line.ration_grams > 0)
  withheld = by_food(food => {
    lines = rationed.filter(line => line.food == food)
    lines.map(line => (need.ration[food] * short_on(line)).ceil_div(line.ration_grams)).min() else 0
  })

  var alone = [Need { ..need, ration: by_food(food => need.ration[food] - withheld[food]) }]
  var left = Map<Text, Int>(), lines = List<Line>()
  for food in foods { left[food] = free[food] * package_grams[food] }
  serve(edit alone, edit left)
  is_rationed = Set.of(rationed.map(line => line.food))
  lacking = by_food(food => if is_rationed.has(food) { alone[0].short[food] } else { 0 })
  for food in foods {
    (due, size) = (alone[0].due[food] + lacking[food], package_grams[food])
    lines.push(Line {
      food,
      ration_grams: need.ration[food],
      due_grams: due,
      carried_in: need.carry[food],
      package_grams: size,
      packages: ((due + need.carry[food] + size / 2) / size).clamp(0, free[food]),
      short_grams: withheld[food] + alone[0].short[food] - lacking[food],
    })
  }

  if not alone[0].is_supplied or lines.all(line => line.packages == 0) {
    fail LateRefusal.nothing_to_distribute
  }

  if 2 * lacking.values().sum() > lines.sum(line => line.due_grams) { fail LateRefusal.uneven_cut }
  lines.filter(line => (line.ration_grams, line.due_grams, line.carried_in) != (0, 0, 0))
}

type LateRefusal = nothing_to_distribute | uneven_cut

fn short_on(line: Line) -> Int { line.short_grams else panic("it's a new parcel") }

// No household is short by a larger fraction than another of its priority, to the gram.
fn check_even_cuts(parcels: [Parcel]) {
  for _, group in parcels.group_by(parcel => parcel.priority) {
    lines = group.flat_map(parcel => parcel.lines).filter(line => line.ration_grams > 0)
    for a in lines {
      for b in lines.filter(line => line.food == a.food) {
        expect (short_on(a) - 1) * b.ration_grams < short_on(b) * a.ration_grams
      }
    }
  }
}

type World {
  rng: random.Rng,
  state: State = State {},
  ledger: Ledger = Ledger {},
  opened: Plan? = none,
}

fn World.pick(edit self, names: [Text]) -> Text { names[@rng.below(names.size)] }

fn World.any_day(edit self) -> Int { first_day - 5 + @rng.below(final_day - first_day) }

fn World.set_scale(edit self, from: Int) {
  var bands = List<Band>()
  for from_months in [0, 1, 6, 24] {
    var band = Band { from_months, grams: Map() }
    for food in foods {
      if food == "oil" or @rng.below(4) > 0 { band.grams[food] = 1 + @rng.below(300) }
    }

    bands.push(band)
  }

  @saving(world => world.state.scales.put(from, Scale { bands }))
  @ledger.scales[from] = bands
}

fn World.deliver(edit self, food: Str, packages: Int) {
  @saving(world => world.state.change_food(food, found => { found.in_stock += packages }))
  @ledger.stock[food] += packages
}

fn World.register(edit self) {
  (id, household, arrived) = ("p{@ledger.residents.size}", @pick(households), @any_day())
  born = arrived - [0, 20, 170, 720][@rng.below(4)] - @rng.below(10)
  person = Person(household, born, arrived)
  @saving(world => world.state.people.insert(id, person))
  days_here = Set.of(List.filled_by(final_day - arrived + 1, i => arrived + i))
  @ledger.residents[id] = Resident {
    born: days.date(born),
    household,
    latest_arrival: arrived,
    days_here,
  }
}

type Event = departure | comeback | move

fn World.change_someone(edit self) {
  (id, to, day) = (@pick(@ledger.residents.keys()), @pick(households), @any_day())
  events: [Event; 4] = [:departure, :comeback, :move, :move]
  @record(events[@rng.below(4)], id, to, day)
}

// A departure or a comeback that can't be on that day becomes a move.
fn World.record(edit self, event: Event, id: Text, to: Str, day: Int) {
  var person = @state.people.get(id) else panic("they were registered")
  edit resident = @ledger.residents[id]
  match event {
    :departure if day >= resident.latest_arrival => {
      person.leave(day)
      resident.days_here.retain(here => here < resident.latest_arrival)
      for here in resident.latest_arrival..=day { resident.days_here.add(here) }
    }
    :comeback if resident.days_here.all(here => here < day) => {
      person.come_back(day)
      resident.latest_arrival = day
      for here in day..=final_day { resident.days_here.add(here) }
    }
    :departure | :comeback | :move => return @move(id, to, today: day)
  }

  @saving(world => world.state.people.put(id, person))
}

fn World.move(edit self, id: Text, to: Str, today: Int) {
  along = moves.taken_along(@state, [id], to, today)
  expect along == @ledger.taken_along(id, to, today)
  for each in along + [id] {
    @saving(world => world.state.change_person(each, person => person.move_to(to, today)))
    @ledger.residents[each].household = to
  }
}

fn World.reopen(edit self, through: Int, today: Int, top_up_of: Int? = none) {
  if @state.open_distribution() is some(number) {
    @saving(world => close(edit world.state, number))
  }

  planned = plan.make(@state, through, today, top_up_of)
  @ledger.check_plan(planned, today)
  if planned.parcels.is_empty() { return }
  @saving(world => { _ = open(edit world.state, planned, Moment.epoch()) })

  @opened = planned
  @ledger.opened_with = @ledger.scales
  @ledger.picked.clear()
  for household in households {
    own = @ledger.own_rations(household, planned)
    for key, ration in own { @ledger.picked[key] = ration }
  }
}

fn World.top_up(edit self, number: Int, today: Int) {
  original = @state.distributions.get(number) else panic("it was opened")
  @reopen(original.through, today, top_up_of: number)
}

// Someone leaves or comes back, and joins a household that is then added. It takes that to be in
// two parcels of one distribution, which the other steps hardly ever bring about.
fn World.join_late(edit self, today: Int) {
  (id, to) = (@pick(@ledger.residents.keys()), @pick(households))
  @record(if @rng.below(2) == 0 { :departure } else { :comeback }, id, to, today)
  @move(id, to, today)
  @deliver("oil", @rng.below(900))
  @add_late(to, today)
}

fn World.add_late(edit self, household: Str, today: Int) {
  number = @state.open_distribution() else return
  planned = @opened else panic("one is open")
  if planned.top_up_of is not none { return @expect_refused(household, today, "is_top_up") }
  if @state.parcels.has((number, household)) {
    return @expect_refused(household, today, "already_has_parcel")
  }

  if not @ledger.has_anyone_here(household, today) {
    return @expect_refused(household, today, "nothing_to_distribute")
  }

  // It goes by the rations of the opening, and as if those in waiting parcels had no household.
  others = @state.parcels.all().under(number).values()
  var seen = Ledger { ..copy @ledger, scales: @ledger.opened_with }
  for id in others.filter(each => each.hand_over is none).flat_map(each => each.people()) {
    seen.residents[id].household = ""
  }

  lines = seen.late_lines(seen.need(household, planned), others) catch refusal {
    return @expect_refused(household, today, refusal.name)
  }

  @saving(world => {
    _ = late_parcel.add(edit world.state, number, household, today)
  })

  added = @state.parcels.get((number, household)) else panic("it was added")
  expect added.lines == lines and days_in(added) == seen.listed_days(household, planned)
  check_even_cuts(others + [added])
  for key, ration in seen.own_rations(household, planned) { @ledger.picked[key] = ration }
}

fn World.expect_refused(edit self, household: Str, today: Int, code: Str) {
  _ = late_parcel.add(edit @state, @state.distributions.size(), household, today) catch e {
    expect e.code == code
    return
  }

  expect false
}

fn World.collect(edit self, household: Str, today: Int = first_day) {
  number = @state.open_distribution() else return
  parcel = @state.parcels.get((number, household)) else return
  if parcel.hand_over is not none { return }
  record = HandOver { at: Moment.epoch() + 24h * today, by: "di" }
  is_anyone_here = @ledger.has_anyone_here(household, today)
    or parcel.people().any(id => @ledger.residents[id].days_here.any(day => day >= today))
  if not is_anyone_here {
    expect hand_over(edit @state, number, household, record) fails error.Error {
      code: "all_left",
      ..,
    }

    return
  }

  @saving(world => { _ = hand_over(edit world.state, number, household, record) })

  original = @state.top_up_of(number) else number
  if original == number {
    for entry in days_in(parcel) {
      expect not @ledger.covered.has(entry)
      @ledger.covered.add(entry)
      @ledger.covered_by.get_or_insert(number, []).push(entry)
    }
  }

  @ledger.split_shortfalls(original, parcel, is_top_up: original != number)

  // A food may have no line because its people's carries cancel out, and those are pooled too.
  for food in foods {
    lines = parcel.lines.filter(line => line.food == food)
    @ledger.stock[food] -= lines.sum(line => line.packages)
    short = lines.sum(line => line.due_grams - line.packages * line.package_grams)
    @ledger.due_less_given[food] += short

    var left = short
    for id in parcel.people() { left += @ledger.carry.swap_remove((id, food)) else 0 }
    for at, share in parcel.shares {
      @ledger.carry[(share.person, food)] = (left - at).ceil_div(parcel.shares.size)
    }
  }
}

// Makes one change, which has to pass the safeguards.
fn World.saving(edit self, change: fn(edit World) fails error.Error) {
  before = copy @state
  change(edit self)
  var tx = saved_state.fake_tx("di", Moment.epoch())
  saved_state.run_rules(before, @state, edit tx)
  expect tx.broken_rule is none
}

fn World.check_shortfalls(self) {
  var stored = Map<(Text, Int, Text), Int>(), totals = Map<(Int, Text), Int>()
  for ((id, number), each) in @state.shortfalls.all().to_list() {
    expect not each.grams.is_empty()
    for food, short in each.grams {
      stored[(id, number, food)] = short
      totals.get_or_insert((number, food), 0) += short
    }
  }

  expect stored == @ledger.short
  expect Map.of_pairs(@state.short_totals.all().to_list()) == totals
}

fn World.check_balances(self) {
  @check_shortfalls()
  for (id, person) in @state.people.all().to_list() {
    expect by_food(food => person.carry.get(food) else 0)
      == by_food(food => @ledger.carry.get((id, food)) else 0)
  }

  picked = @state.parcels.all().under(@state.open_distribution() else 0).values()
  waiting = picked.filter(parcel => parcel.hand_over is none).flat_map(parcel => parcel.lines)
  for food in foods {
    expect @state.foods.get(food)?.reserved
      == waiting.filter(line => line.food == food).sum(line => line.packages)

    carried = @state.people.all().values().sum(person => person.carry.get(food) else 0)
    expect carried == @ledger.due_less_given[food]
    expect @state.foods.get(food)?.in_stock == @ledger.stock[food]
  }
}

fn new_world(seed: u32) -> World {
  var world = World { rng: random.new(seed) }
  for id in households {
    priority = 1 + world.rng.below(2)
    world.state.households.put(id, Household { priority })
    world.ledger.priorities[id] = priority
  }

  for id, size in package_grams {
    world.state.foods.put(id, Food { package_grams: size })
    world.ledger.stock[id] = 0
    world.ledger.due_less_given[id] = 0
  }

  for (id, food, grams_per_kg) in substitutes {
    world.state.change_food(id, found => found.substitutes.push(Substitute { food, grams_per_kg }))
  }

  world.set_scale(first_day)
  for _ in 0..6 { world.register() }
  world
}

test "through any history, each day is covered once and no gram is lost" (seed: u32) {
  set_time_limit(120s)
  run_history(seed)
}

test "through any history with top-ups, no gram is made up twice or lost" (seed: u32) {
  set_time_limit(120s)
  run_history(seed, has_top_ups: true)
}

test "through any history with late parcels, cuts are even and nothing is counted twice" (
  seed: u32,
) {
  set_time_limit(120s)
  run_history(seed, has_top_ups: true, has_late_parcels: true)
}

test "a history that a long random run once failed on" { run_history(2_156_415_202) }

test "a history in which a top-up leaves alone the carry of a member who isn't short" {
  run_history(170, has_top_ups: true)
}

test "two people's carries of wheat cancel out, in a parcel that has no line for it" {
  var world = new_world(1)
  bands: List<Band> = [Band { from_months: 0, grams: Map.of_pairs([("oil", 10)]) }]
  world.state.scales.put(first_day, Scale { bands })
  world.ledger.scales[first_day] = bands
  for (id, wheat) in [("p0", 93), ("p1", -93)] {
    world.move(id, "a", today: first_day)
    arrived = world.ledger.residents[id].latest_arrival
    fed = days.Period { first: arrived, last: arrived }
    world.state.change_person(id, person => person.receive([fed], Map.of_pairs([("wheat", wheat)])))
    world.ledger.covered.add((id, arrived))
    world.ledger.carry[(id, "wheat")] = wheat
  }

  world.deliver("oil", 9000)
  world.reopen(final_day, today: first_day)
  world.collect("a")
  world.check_balances()
  expect world.state.people.get("p0")?.carry == Map<Text, Int>()
}

fn run_history(seed: u32, has_top_ups: Bool = false, has_late_parcels: Bool = false) {
  var world = new_world(seed)
  for step in 0..100 {
    match world.rng.below(20) {
      0 => world.register()
      1 => world.set_scale(max(world.any_day(), first_day))
      2 | 3 => world.deliver(world.pick(["maize", "rice", "wheat"]), world.rng.below(25))
      4 => world.deliver("oil", world.rng.below(9000))
      6 | 7 if has_top_ups and not world.ledger.short.is_empty() => {
        (_, number, _) = world.ledger.short.keys()[world.rng.below(world.ledger.short.size)]
        world.top_up(number, today: first_day + step / 2)
      }
      5..=7 => world.reopen(first_day + step / 2 + world.rng.below(8), today: first_day + step / 2)
      8..=13 => world.change_someone()
      else => world.collect(world.pick(households), today: first_day + step / 2)
    }

    if has_late_parcels { world.join_late(today: first_day + step / 2) }

    world.check_balances()
  }

  // With plenty of everything, all that is still owed is handed out. Oil comes by the gram, so no
  // parcel is empty, and it's dated the first day, so that those who left since can collect too.
  for food in foods { world.deliver(food, 1_000_000) }
  world.reopen(final_day, today: first_day)
  for id in households {
    if world.state.parcels.get((world.state.open_distribution() else 0, id)) is some(parcel) {
      for line in parcel.lines {
        expect line.due_grams == line.ration_grams and 2 * line.carried_out() < line.package_grams
      }
    }

    world.collect(id)
    expect world.ledger.owed_days(id, final_day) == []
  }

  world.check_balances()
  if has_top_ups { world.top_up_everything() }
}

// Oil comes by the gram and has no substitute. So once every cut is made up, the oil that has left
// the warehouse is just the rations of the days that were covered.
fn World.top_up_everything(edit self) {
  for number in @ledger.covered_by.keys() {
    @top_up(number, today: first_day)
    for id in households { @collect(id) }
    @check_balances()
  }

  var rations = 0, given = 0
  for ((number, _), parcel) in @state.parcels.all().to_list() {
    if parcel.hand_over is none { continue }
    for line in parcel.lines.filter(each => each.food == "oil") {
      if @state.top_up_of(number) is none { rations += line.ration_grams }
      given += line.packages
    }
  }

  // A household whose people all left before the first day can't collect.
  uncollected = @ledger.short.entry_list().filter(each => {
    each.key.2 == "oil"
      and not @ledger.has_anyone_here(@ledger.residents[each.key.0].household, first_day)
  })

  expect given + uncollected.sum(each => each.value) == rations
}

type Meanwhile = arrival | delivery | new_rations | hand_overs

test "a plan can be opened after an arrival, but not once its stock, rations or days have changed" {
  var world = new_world(1)
  world.deliver("oil", 9000)
  planned = plan.make(world.state, final_day, today: first_day)

  meanwhile = each(Meanwhile.all)
  match meanwhile {
    :arrival => world.register()
    :delivery => world.deliver("rice", 1)
    :new_rations => world.set_scale(first_day)
    :hand_overs => {
      world.reopen(final_day, today: first_day)
      for id in households { world.collect(id) }
      close(edit world.state, 1)
      world.deliver("oil", 9000 - world.ledger.stock["oil"])  // so the stock is as it was
    }
  }

  if meanwhile is :arrival {
    expect open(edit world.state, planned, Moment.epoch()) == 1
  } else {
    expect open(edit world.state, planned, Moment.epoch()) fails error.Error { status: 409, .. }
  }
}

// A slow, plain model of the rules, which has an entry for each person and day. It works out each
// cut, substitute, carry and shortfall for itself, so keep it from calling the code that it checks.
import time { Date }
import ../days
import ../parcel { Line, Parcel }
import ../plan { Plan }
import ../scale { Band }

// The histories take place from 2027-02-01 to 2027-04-01.
pub const first_day = 20_850
pub const final_day = 20_909

pub const households: List<Text> = ["a", "b", "c", "d", "e"]

// In order of id, which is the order in which a group is served its foods.
pub const package_grams: Map<Text, Int> =
  Map.of_pairs([("maize", 2500), ("oil", 1), ("rice", 1000), ("wheat", 400)])

pub const foods: List<Text> = package_grams.keys()

// Each food, a substitute for it and that one's grams per kilogram, in the order that they're used.
pub const substitutes: List<(Text, Text, Int)> = [
  ("maize", "wheat", 900),
  ("rice", "maize", 1150),
  ("rice", "wheat", 1333),
]

pub data Resident { born: Date, household: Text, latest_arrival: Int, days_here: Set<Int> }

pub data Ledger {
  residents: Map<Text, Resident> = Map(),
  scales: Map<Int, List<Band>> = Map(),
  opened_with: Map<Int, List<Band>> = Map(),  // the open distribution's scales
  covered: Set<(Text, Int)> = Set(),
  covered_by: Map<Int, List<(Text, Int)>> = Map(),  // the same entries, by distribution
  due_less_given: Map<Text, Int> = Map(),
  stock: Map<Text, Int> = Map(),
  priorities: Map<Text, Int> = Map(),
  carry: Map<(Text, Text), Int> = Map(),       // by person and food
  picked: Map<(Text, Text), Int> = Map(),      // the same, with the open distribution's rations
  short: Map<(Text, Int, Text), Int> = Map(),  // by person, distribution and food
}

fn age_in_months(born: Date, on: Date) -> Int {
  is_month_end = on.plus_days(1)?.day == 1
  months = (on.year - born.year) * 12 + on.month - born.month
  if on.day >= born.day or is_month_end { months } else { months - 1 }
}

fn Ledger.daily_grams(self, id: Str, day: Int, food: Str) -> Int {
  since = @scales.keys().filter(from => from <= day).max() else panic("rations have begun")
  age = age_in_months(@residents[id].born, days.date(day))
  band = @scales[since].last_where(band => band.from_months <= age) else panic("nobody is unborn")
  band.grams.get(food) else 0
}

pub fn Ledger.owed_days(self, household: Str, through: Int) -> List<(Text, Int)> {
  var owed = List<(Text, Int)>()
  for id, resident in @residents {
    for day in first_day..=through {
      is_here = resident.household == household and resident.days_here.has(day)
      if is_here and not @covered.has((id, day)) { owed.push((id, day)) }
    }
  }

  owed.sorted()
}

// The days that a household's parcel in this plan would list.
pub fn Ledger.listed_days(self, household: Str, planned: Plan) -> List<(Text, Int)> {
  original = planned.top_up_of else return @owed_days(household, planned.through)
  listed = (@covered_by.get(original) else return []).filter(((id, _)) => {
    @residents[id].household == household and foods.any(food => @short.has((id, original, food)))
  })

  listed.sorted()
}

// The ration in this plan of each of a household's people, by person and food.
pub fn Ledger.own_rations(self, household: Str, planned: Plan) -> Map<(Text, Text), Int> {
  var rations = Map<(Text, Text), Int>()
  for (id, day) in @listed_days(household, planned) {
    for food in foods {
      if planned.top_up_of is some(original) {
        rations[(id, food)] = @short.get((id, original, food)) else 0
      } else {
        rations.get_or_insert((id, food), 0) += @daily_grams(id, day, food)
      }
    }
  }

  rations
}

pub fn Ledger.has_anyone_here(self, household: Str, today: Int) -> Bool {
  @residents.any(
    (_, each) => each.household == household and each.days_here.any(day => day >= today)
  )
}

// The rest of a household goes along with the last of its people who haven't left.
pub fn Ledger.taken_along(self, id: Text, to: Str, today: Int) -> List<Text> {
  from = @residents[id].household
  members = @residents.keys().filter(each => @residents[each].household == from)
  here = members.filter(each => @residents[each].days_here.any(day => day > today))
  if from != to and here == [id] { members.filter(each => each != id).sorted() } else { [] }
}

// What one household is owed of each food, and what it's due after any cut.
pub data Need {
  household: Text,
  ration: Map<Text, Int>,
  carry: Map<Text, Int>,
  due: Map<Text, Int>,
  short: Map<Text, Int> = Map(),
  packages: Map<Text, Int> = by_food(_ => 0),
  is_supplied: Bool = false,  // with some food that earlier groups didn't use up
}

pub fn by_food(amount: fn(Text) -> Int) -> Map<Text, Int> {
  Map.of(foods, food => (food, amount(food)))
}

pub fn Ledger.need(self, household: Str, planned: Plan) -> Need {
  (owed, own) = (@listed_days(household, planned), @own_rations(household, planned).entry_list())
  carriers = @residents.keys().filter(id => {
    last_here = @residents[id].days_here.keys().max() else panic("they arrived")
    is_gone =
      last_here < final_day and @covered.any(((person, day)) => person == id and day >= last_here)
    @residents[id].household == household and (is_gone or owed.any(((person, _)) => person == id))
  })

  Need {
    household,
    ration: by_food(food => own.filter(each => each.key.1 == food).sum(each => each.value)),
    carry: by_food(food => carriers.sum(id => @carry.get((id, food)) else 0)),
    due: by_food(_ => 0),
  }
}

fn share_out(edit group: [Need], food: Str, supplied: Int, toward: Str) {
  total = group.sum(need => need.ration[toward])
  for edit need in group {
    if supplied > 0 { need.due[food] += need.ration[toward] * supplied / total }
  }
}

fn shared_out(group: [Need], food: Str, supplied: Int, toward: Str) -> List<Need> {
  var tried = copy group
  share_out(edit tried, food, supplied, toward)
  tried
}

fn Need.owed(self, food: Str) -> Int { @due[food] + @carry[food] }

// What a group draws on a food, once `supplied` grams of it have been shared out. Those that didn't
// divide evenly count with the amounts that are under half a package.
fn draw(group: [Need], food: Str, supplied: Int) -> Int {
  size = package_grams[food]
  owed = group.map(need => need.owed(food))
  unshared = supplied - group.sum(need => need.due[food])
  owed.filter(each => 2 * each >= size).sum()
    + max(owed.filter(each => 2 * each < size).sum() + unshared, 0)
}

// Serves one group from the grams that are `left`.
fn serve(edit group: [Need], edit left: Map<Text, Int>) {
  var missing = by_food(food => group.sum(need => need.ration[food])), used = by_food(_ => 0)
  for (food, given, grams_per_kg) in foods.map(own => (copy own, copy own, 1000)) + substitutes {
    wanted = (missing[food] * grams_per_kg + 999) / 1000
    var room = 0
    for bit in reverse 0..30 {
      more = room + (1 << bit)
      if more > wanted { continue }
      if draw(shared_out(group, given, more, food), given, used[given] + more) <= left[given] {
        room = more
      }
    }

    // Where advances set the limit, grams that give nobody more aren't supplied.
    if room < min(wanted, left[given] - used[given] - group.sum(need => need.carry[given])) {
      largest = shared_out(group, given, room, food)
      while room > 0 and shared_out(group, given, room - 1, food) == largest { room -= 1 }
    }

    replaced = min(missing[food], room * 1000 / grams_per_kg)
    supplied = (replaced * grams_per_kg + 999) / 1000
    share_out(edit group, given, supplied, toward: food)
    missing[food] -= replaced
    used[given] += supplied
  }

  total = by_food(food => group.sum(need => need.ration[food]))
  for edit need in group {
    need.short = by_food(food => if missing[food] == 0 {
      0
    } else {
      (need.ration[food] * missing[food]).ceil_div(total[food])
    })

    need.is_supplied = foods.any(food => min(need.due[food], left[food]) > 0)
  }

  left = by_food(food => max(left[food] - draw(group, food, used[food]), 0))
}

// Rounds one group from the packages on the `shelf`, and gives them back one at a time.
fn round_group(edit group: [Need], edit shelf: Map<Text, Int>) {
  for food, size in package_grams {
    for edit need in group {
      if need.is_supplied {
        need.packages[food] = max(need.owed(food) + size / 2, 0) / size
      }
    }

    last_first = List.filled_by(group.size, i => group.size - 1 - i)
    favored_first = last_first.sorted_by(i => group[i].owed(food) - group[i].packages[food] * size)
    shelf[food] -= group.sum(need => need.packages[food])
    while shelf[food] < 0 {
      for i in favored_first {
        if group[i].packages[food] == 0 or shelf[food] == 0 { continue }
        group[i].packages[food] -= 1
        shelf[food] += 1
      }
    }
  }
}

// Shares the stock as NOTES.md says, among all the households that are owed days or a top-up.
fn Ledger.needs(self, planned: Plan, today: Int) -> List<Need> {
  owing = households.filter(id => @has_anyone_here(id, today) and @listed_days(id, planned) != [])
  var needs = List<Need>(), left = by_food(_ => Int.max_value()), shelf = copy @stock
  for priority in 1..=2 {
    for food in foods {
      left[food] = min(left[food], shelf[food] * package_grams[food])
    }

    var group = owing.filter(id => @priorities[id] == priority).map(id => @need(id, planned))
    serve(edit group, edit left)
    round_group(edit group, edit shelf)
    needs.append(group)
  }

  needs
}

pub fn days_in(parcel: Parcel) -> List<(Text, Int)> {
  var listed = List<(Text, Int)>()
  for share in parcel.shares {
    for period in share.periods {
      for day in period.first..=period.last { listed.push((share.person, day)) }
    }
  }

  listed
}

fn lines_for(parcel: Parcel, food: Str) -> List<Line> {
  parcel.lines.filter(line => line.food == food)
}

fn grams(parcel: Parcel, food: Str) -> (Int, Int) {
  line = parcel.lines.first_where(line => line.food == food) else return (0, 0)
  (line.ration_grams, line.due_grams)
}

pub fn Ledger.split_shortfalls(edit self, number: Int, parcel: Parcel, is_top_up: Bool) {
  ids = parcel.shares.map(share => share.person).sorted()
  for line in parcel.lines.filter(each => each.ration_grams > 0) {
    short = short_on(line)
    own = ids.map(id => @picked[(id, line.food)])
    var spare = short - own.sum(ration => short * ration / line.ration_grams)
    for at, ration in own {
      extra = if ration > 0 { min(spare, 1) } else { 0 }
      spare -= extra
      part = short * ration / line.ration_grams + extra
      expect part <= ration
      edit total = @short.get_or_insert((ids[at], number, line.food), 0)
      total = if is_top_up { part } else { total + part }
    }
  }

  @short.retain((_, part) => part > 0)
}

pub fn Ledger.check_plan(self, planned: Plan, today: Int) {
  owing =
    households.count(id => @has_anyone_here(id, today) and not @listed_days(id, planned).is_empty())
  expect owing == planned.parcels.size + planned.summary.deferred_households

  needs = @needs(planned, today)
  for (household, parcel) in planned.parcels {
    need = needs.first_where(each => each.household == household) else panic("it's owed days")
    expect by_food(food => grams(parcel, food).1) == need.due and need.is_supplied
    for line in parcel.lines {
      expect line.short_grams == need.short[line.food] and line.packages == need.packages[line.food]
    }

    expect days_in(parcel) == @listed_days(household, planned)
    expect by_food(food => grams(parcel, food).0) == need.ration
  }

  with_packages = planned.parcels.filter(each => each.1.lines.any(line => line.packages > 0))
  for need in needs.filter(each => each.is_supplied) {
    // The supplied households of a group all get parcels if one gets a package, and else none do.
    expect planned.parcels.any(((household, _)) => household == need.household)
      == with_packages.any(((other, _)) => @priorities[other] == @priorities[need.household])

    // One has no package only if each food rounds to nothing, or has run out.
    if with_packages.any(((household, _)) => household == need.household) { continue }
    for food in foods {
      expect 2 * (need.due[food] + need.carry[food]) < package_grams[food]
        or (planned.summary.packages.get(food) else 0) == @stock[food]
    }
  }

  for food in foods {
    expect (planned.summary.packages.get(food) else 0) == needs.sum(need => need.packages[food])
    expect planned.parcels.sum(each => lines_for(each.1, food).sum(line => line.packages))
      <= @stock[food]

    for _, group in planned.parcels.group_by(each => each.1.priority) {
      lines = group.flat_map(each => lines_for(each.1, food))
      for line in lines.filter(each => each.packages > 0) {
        expect lines.all(other => other.carried_out() <= line.carried_out() + line.package_grams)
      }
    }
  }

  // These two foods stand in for no other, so what is due is just the ration after its cut.
  for food in ["oil", "rice"] {
    for (_, a) in planned.parcels {
      (ration_a, due_a) = grams(a, food)
      expect due_a <= ration_a
      for (_, b) in planned.parcels {
        (ration_b, due_b) = grams(b, food)
        if a.priority == b.priority { expect due_a * ration_b <= (due_b + 1) * ration_a }
      }
    }
  }
}

// The lines of a household's late parcel, beside the `others` of its distribution, or its refusal.
pub fn Ledger.late_lines(self, need: Need, others: [Parcel]) -> List<Line> {
  reserved = others.filter(each => each.hand_over is none).flat_map(each => each.lines)
  free = by_food(
    food => @stock[food] - reserved.filter(line => line.food == food).sum(line => line.packages)
  )

  peers = others.filter(each => each.priority == @priorities[need.household])
  rationed = peers.flat_map(each => each.lines).filter(line => line.ration_grams > 0)
  withheld = by_food(food => {
    lines = rationed.filter(line => line.food == food)
    lines.map(line => (need.ration[food] * short_on(line)).ceil_div(line.ration_grams)).min() else 0
  })

  var alone = [Need { ..need, ration: by_food(food => need.ration[food] - withheld[food]) }]
  var left = Map<Text, Int>(), lines = List<Line>()
  for food in foods { left[food] = free[food] * package_grams[food] }
  serve(edit alone, edit left)
  is_rationed = Set.of(rationed.map(line => line.food))
  lacking = by_food(food => if is_rationed.has(food) { alone[0].short[food] } else { 0 })
  for food in foods {
    (due, size) = (alone[0].due[food] + lacking[food], package_grams[food])
    lines.push(Line {
      food,
      ration_grams: need.ration[food],
      due_grams: due,
      carried_in: need.carry[food],
      package_grams: size,
      packages: ((due + need.carry[food] + size / 2) / size).clamp(0, free[food]),
      short_grams: withheld[food] + alone[0].short[food] - lacking[food],
    })
  }

  if not alone[0].is_supplied or lines.all(line => line.packages == 0) {
    fail LateRefusal.nothing_to_distribute
  }

  if 2 * lacking.values().sum() > lines.sum(line => line.due_grams) { fail LateRefusal.uneven_cut }
  lines.filter(line => (line.ration_grams, line.due_grams, line.carried_in) != (0, 0, 0))
}

pub type LateRefusal = nothing_to_distribute | uneven_cut

fn short_on(line: Line) -> Int { line.short_grams else panic("it's a new parcel") }

// No household is short by a larger fraction than another of its priority, to the gram.
pub fn check_even_cuts(parcels: [Parcel]) {
  for _, group in parcels.group_by(parcel => parcel.priority) {
    lines = group.flat_map(parcel => parcel.lines).filter(line => line.ration_grams > 0)
    for a in lines {
      for b in lines.filter(line => line.food == a.food) {
        expect (short_on(a) - 1) * b.ration_grams < short_on(b) * a.ration_grams
      }
    }
  }
}

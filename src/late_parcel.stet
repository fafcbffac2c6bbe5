// A late parcel is one that is added to a distribution after it has opened. It counts nobody whom a
// waiting parcel does, takes the cuts that its priority group's parcels took, and comes from the
// stock that isn't reserved. What that stock lacks of its share is carried forward.
part proofs/late_parcel

import error
import ./days { Day }
import ./distribution { require_open }
import ./entitlement { Entitlement }
import ./food { Food, grams_in_stock, packages_in_stock }
import ./packing
import ./parcel { Line, packages_in, Parcel }
import ./plan { Summary }
import ./proportion
import ./recipient { Recipient }
import ./scale { Amounts }
import ./serving
import ./shortage { Need, Served }
import ./state { Priority, State }

// Picks a parcel for a household that has none in the open distribution.
pub fn add(edit state: State, number: Int, household: Str, today: Day) -> Parcel {
  claim if succeeds {
    (old state).parcels.row((number, household)) is none
      and identical(state.parcels.row((number, household)), some(result))
  }

  claim state.parcels.differs_only_at((old state).parcels, (number, household))

  // It takes no package that another parcel was promised.
  claim if succeeds {
    every id: Text {
      packages_in(result.lines, id) <= free_packages(old state, id)
    }
  }

  // It counts nobody whom a waiting parcel already does.
  claim if succeeds {
    (every share in result.shares { not (old state).is_waiting(number, share.person) })
      and every id in result.leavers { not (old state).is_waiting(number, id) }
  }

  var distribution = error.found(state.distributions.get(number))
  priority = state.households.get(household)?.priority
    else fail error.bad_request("no household has that id", code: "no_such_household")

  require_open(state, number)
  if distribution.top_up_of is not none {
    fail error.conflict("a parcel can't be added to a top-up", code: "is_top_up")
  }

  if state.parcels.has((number, household)) {
    fail error.conflict("that household already has a parcel in it", code: "already_has_parcel")
  }

  picked = state.picked_scales.get(number)
    else fail error.conflict("its rations weren't kept, so open another", code: "rations_not_kept")

  if not state.has_anyone_to_collect(household, today) { fail no_package() }

  // A waiting parcel already has its people's carry and their earliest days. It may yet lapse, and
  // days are covered in order, so any later ones have to wait for it.
  left_out = state.waiting_elsewhere(number, household)
  owed = entitlement.of_household(state, picked.schedule, household, distribution.through, left_out)
  cuts = cuts_of_group(state, number, priority)
  LateParcel { parcel, lacking } =
    pick(state, household, priority, owed, cuts) else fail no_package()

  if 2 * lacking.values().sum() > parcel.lines.sum(line => line.due_grams) {
    fail too_little_of(lacking.keys())
  }

  count_in(edit distribution.summary, parcel)
  state.distributions.put(number, distribution)
  state.parcels.insert((number, household), parcel)
  for line in parcel.lines {
    state.change_food(line.food, food => { food.reserved += line.packages })
  }

  parcel
}

fn no_package() -> error.Error {
  error.conflict("that household would get no package", code: "nothing_to_distribute")
}

// A food's id has only letters, digits and hyphens, so it's safe in a reply and in the log.
fn too_little_of(foods: [Text]) -> error.Error {
  var message: LogLine = "over half of its share is lacking, with too little free of"
  for at, food in foods {
    message.add(if at == 0 { " {food}" } else { ", {food}" })
  }

  error.conflict(error.any_text(message), code: "uneven_cut")
}

fn count_in(edit summary: Summary, parcel: Parcel) {
  summary.parcels += 1
  for line in parcel.lines {
    if line.packages > 0 {
      summary.packages.get_or_insert(line.food, 0) += line.packages
    }
  }

  // It may have a food that no other parcel does, and totals are shown in order of id.
  summary.packages = Map.of(summary.packages.keys().sorted(), id => (id, summary.packages[id]))
}

data LateParcel {
  parcel: Parcel,
  lacking: Amounts,  // the grams that it's due and the stock can't supply, which it carries forward
}

// A parcel for one household, from the stock that isn't reserved. It takes its group's `cuts`, and
// is none if it has no package.
fn pick(
  state: State,
  household: Str,
  priority: Priority,
  take owed: Entitlement,
  cuts: Cuts,
) -> LateParcel? {
  claim if result?.parcel is some(parcel) {
    parcel.hand_over is none
      and parcel.shares == (old owed).shares
      and parcel.leavers == (old owed).leavers
      and parcel.lines.any(line => line.packages > 0)
  }

  claim if result?.parcel is some(parcel) {
    every id: Text { packages_in(parcel.lines, id) <= free_packages(state, id) }
  }

  claim if result?.parcel is some(parcel) { parcel.lines.all(line => fits_its_cut(cuts, line)) }

  // Of a food with a cut and no substitute, all the rest of its ration is due.
  claim if result?.parcel is some(parcel) {
    every line in parcel.lines {
      if cuts.has(line.food) and state.foods.row(line.food)?.substitutes.is_empty() == true {
        line.due_grams + (line.short_grams else 0) >= line.ration_grams
      }
    }
  }

  if owed.shares.is_empty() { return none }

  free = Map.of(state.foods.all().to_list(), ((id, food)) => (id, food.unreserved()))
  var alone: List<Recipient> = [Recipient { household, priority, owed }]
  lacking = serve_after_cuts(edit alone[0], cuts, free)
  serving.mark_those_with_nothing_left(edit alone, grams_in_stock(free))
  if alone[0].has_nothing_left { return none }

  scale.add(edit alone[0].due, lacking)
  var stock_packages = packages_in_stock(free)
  packing.round_all_foods(edit alone, free, edit stock_packages)
  (_, parcel) = try packing.pack(alone).pop()
  LateParcel { parcel, lacking }
}

// Sets what it's due from the stock and what it's left short of. Returns what the stock lacks of
// the share that `cuts` leave it.
fn serve_after_cuts(edit late: Recipient, cuts: Cuts, foods: Map<Text, Food>) -> Amounts {
  proved require late.short.is_empty() and late.due.is_empty()
  claim identical(late, Recipient { ..old late, due: late.due, short: late.short })
  claim every id, cut in cuts {
    scale.grams_of(late.short, id) == cut.part_of(scale.grams_of(late.owed.rations, id))
  }

  claim every id, food in foods {
    if cuts.has(id) and food.substitutes.is_empty() {
      scale.grams_of(late.due, id) + scale.grams_of(result, id) + scale.grams_of(late.short, id)
        >= scale.grams_of(late.owed.rations, id)
    }
  }

  var wanted = Amounts()
  for id, ration in late.owed.rations {
    invariant every each: Text {
      scale.grams_of(wanted, each) + scale.grams_of(late.short, each)
        == if _rest.has(each) { 0 } else { scale.grams_of(late.owed.rations, each) }
    }

    invariant every each, cut in cuts {
      scale.grams_of(late.short, each)
        == if _rest.has(each) { 0 } else { cut.part_of(scale.grams_of(late.owed.rations, each)) }
    }

    late.short[id] = if cuts.get(id) is some(cut) { cut.short_of(ration) } else { 0 }
    wanted[id] = ration - late.short[id]
  }

  var stock_grams = grams_in_stock(foods)
  need = Need { rations: wanted, carry: late.owed.carry }
  Served { supplies, unmet } = shortage.supply_group(foods, [need], edit stock_grams)
  for at, supply in supplies {
    invariant every each: Text {
      scale.grams_of(late.due, each) == shortage.used_grams(supplies[..at], each)
    }

    late.due.get_or_insert(supply.food, 0) += supply.supplied_grams
  }

  // With no cut to match, it gets what there is and is short of the rest.
  var lacking = Amounts()
  for id, grams in unmet {
    invariant every each, cut in cuts {
      scale.grams_of(late.short, each) == cut.part_of(scale.grams_of(late.owed.rations, each))
    }

    invariant every each, _ in cuts {
      scale.grams_of(lacking, each) == if _rest.has(each) { 0 } else { scale.grams_of(unmet, each) }
    }

    if cuts.has(id) { lacking[id] = grams } else { late.short[id] = grams }
  }

  lacking
}

// Of every `ration` grams, `short` go unmet.
data Cut { short: Int, ration: Int } where 0 <= short <= ration and ration >= 1

// By food.
type Cuts = Map<Text, Cut>

// Its fraction of a ration, rounded up to the gram.
spec fn Cut.part_of(self, ration: Int) -> Int { (ration * @short).ceil_div(@ration) }

fn Cut.short_of(self, ration: Int) -> Int {
  claim result == @part_of(ration)

  if @short == 0 { 0 } else { proportion.short_grams(ration, @short, @ration) }
}

fn Cut.is_at_most(self, other: Cut) -> Bool {
  i128(@short) * other.ration <= i128(other.short) * @ration
}

// Each parcel's shortfall was rounded up, so the smallest of their fractions is one that fits them
// all. The plan's groups can't tell, since they have no late parcels, nor the substitutes' rates.
fn cuts_of_group(state: State, number: Int, priority: Int) -> Cuts {
  // No parcel of the group has a smaller fraction of any ration unmet.
  claim every household: Text {
    if state.parcels.row((number, household)) is some(parcel) and parcel.priority == priority {
      parcel.lines.all(line => is_no_deeper_than(result, line))
    }
  }

  var cuts = Cuts()
  for row in state.parcels.all().under(number) {
    invariant every household: Text {
      if state.parcels.row((number, household)) is some(done)
          and done.priority == priority
          and not _rest.rows_left().has((number, household)) {
        done.lines.all(line => is_no_deeper_than(cuts, line))
      }
    }

    parcel = row.value()
    if parcel.priority == priority { lower_to(edit cuts, parcel.lines) }
  }

  cuts
}

fn lower_to(edit cuts: Cuts, lines: [Line]) {
  claim lines.all(line => is_no_deeper_than(cuts, line))
  claim every line: Line {
    if is_no_deeper_than(old cuts, line) { is_no_deeper_than(cuts, line) }
  }

  for line in lines {
    if line.ration_grams == 0 { continue }
    short = line.short_grams else panic("a distribution that kept its rations has shortfalls")
    cut = Cut { short, ration: line.ration_grams }
    if cuts.get(line.food) is some(least) and least.is_at_most(cut) { continue }
    cuts[line.food] = cut
  }
}

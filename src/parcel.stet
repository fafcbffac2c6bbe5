// What one household gets at one distribution.
import ./entitlement { Share }
import ./food { PackageGrams }
import ./rounding
import ./scale { Amounts }

pub data Line {
  food: Text,
  ration_grams: Int,  // the full ration for the days that the parcel covers
  due_grams: Int,  // the same, after any cut, and with what stands in for other foods
  carried_in: Int,  // what earlier rounding owes the household, or if negative, gave it in advance
  package_grams: PackageGrams,
  packages: Int,
  // The part of the ration that went unmet. It's none if this was picked before those were kept.
  short_grams: Int? = none,
}

pub fn Line.given_grams(self) -> Int { @packages * @package_grams }

pub fn Line.carried_out(self) -> Int { @carried_in + @due_grams - @given_grams() }

// What some lines say of one food, which is 0 if it has none.
pub spec fn ration_in(lines: [Line], food: Str) -> Int {
  lines.sum(line => if line.food == food { line.ration_grams } else { 0 })
}

pub spec fn due_in(lines: [Line], food: Str) -> Int {
  lines.sum(line => if line.food == food { line.due_grams } else { 0 })
}

pub spec fn packages_in(lines: [Line], food: Str) -> Int {
  lines.sum(line => if line.food == food { line.packages } else { 0 })
}

spec fn short_in(lines: [Line], food: Str) -> Int {
  lines.sum(line => if line.food == food { line.short_grams else 0 } else { 0 })
}

spec fn left_over_in(lines: [Line], food: Str) -> Int {
  lines.sum(line => if line.food == food {
    line.carried_in + line.due_grams - line.packages * line.package_grams
  } else {
    0
  })
}

// `by` is the id of a staff account.
pub data HandOver { at: Moment, by: Text }

pub data Parcel {
  priority: Int,
  shares: List<Share>,
  leavers: List<Text>,  // members with no days in it, whose carry it takes over
  lines: List<Line>,
  hand_over: HandOver? = none,
}

pub spec fn total_packages(parcels: [(Text, Parcel)], food: Str) -> Int {
  parcels.sum(each => packages_in(each.1.lines, food))
}

pub fn Parcel.people(self) -> List<Text> { @shares.map(share => share.person) + @leavers }

pub spec fn Parcel.lists(self, id: Text) -> Bool {
  @shares.any(share => share.person == id) or @leavers.has(id)
}

// What each person in `shares` carries forward once this is handed over.
pub fn Parcel.carries(self) -> List<Amounts> {
  claim result.size == @shares.size

  // Between them, they carry just what the lines leave over.
  claim if @lines.all_distinct(line => line.food) {
    every id: Text {
      result.sum(carry => scale.grams_of(carry, id)) == left_over_in(@lines, id)
    }
  }

  var carries = List.filled(@shares.size, Amounts())
  spec is_distinct = @lines.all_distinct(line => line.food)
  for done, line in @lines {
    invariant every carry in carries {
      every id, _ in carry {
        any i in 0..done { @lines[i].food == id }
      }
    }

    invariant if is_distinct {
      every id: Text {
        carries.sum(carry => scale.grams_of(carry, id)) == left_over_in(@lines[..done], id)
      }
    }

    parts = rounding.split_evenly(line.carried_out(), @shares.size)
    for at, grams in parts {
      invariant every carry in carries {
        every id, _ in carry {
          any i in 0..=done { @lines[i].food == id }
        }
      }

      invariant if is_distinct {
        every i in at..carries.size { not carries[i].has(line.food) }
      }

      invariant if is_distinct {
        every id: Text {
          carries.sum(carry => scale.grams_of(carry, id))
            == left_over_in(@lines[..done], id)
              + if id == line.food { parts[..at].sum() } else { 0 }
        }
      }

      if grams != 0 { carries[at][line.food] = grams }
    }
  }

  carries
}

// What each person in `shares` is short of once this is handed over, given their own `rations`.
pub fn Parcel.shortfalls(self, rations: [Amounts]) -> List<Amounts> {
  claim result.size == rations.size

  // Between them, they are short of just what the lines show.
  claim every id: Text {
    result.sum(own => scale.grams_of(own, id)) == short_in(@lines, id)
  }

  claim every i in 0..rations.size {
    every _, grams in result[i] { grams > 0 }
  }

  var shortfalls = List.filled(rations.size, Amounts())
  for done, line in @lines {
    invariant every id: Text {
      shortfalls.sum(own => scale.grams_of(own, id)) == short_in(@lines[..done], id)
    }

    short = line.short_grams else continue
    if short == 0 { continue }
    parts = rounding.split_by_ration(short, rations.map(own => scale.grams_of(own, line.food)))
    for at, grams in parts {
      invariant every id: Text {
        shortfalls.sum(own => scale.grams_of(own, id))
          == short_in(@lines[..done], id) + if id == line.food { parts[..at].sum() } else { 0 }
      }

      if grams != 0 { shortfalls[at].get_or_insert(line.food, 0) += grams }
    }
  }

  shortfalls
}

// What one household gets at one distribution.
import ./entitlement { Share }
import ./food { PackageGrams }
import ./rounding
import ./scale { Amounts }

pub data Line {
  food: Text,
  ration_grams: Int,  // the full ration for the days that the parcel covers
  due_grams: Int,  // the same, after any cut, and with what stands in for other foods
  carried_in: Int,  // what earlier rounding owes the household, or if negative, gave it in advance
  package_grams: PackageGrams,
  packages: Int,
}

pub fn Line.given_grams(self) -> Int { @packages * @package_grams }

pub fn Line.carried_out(self) -> Int { @carried_in + @due_grams - @given_grams() }

// What some lines say of one food, which is 0 if it has none.
pub spec fn ration_in(lines: [Line], food: Str) -> Int {
  lines.sum(line => if line.food == food { line.ration_grams } else { 0 })
}

pub spec fn due_in(lines: [Line], food: Str) -> Int {
  lines.sum(line => if line.food == food { line.due_grams } else { 0 })
}

pub spec fn packages_in(lines: [Line], food: Str) -> Int {
  lines.sum(line => if line.food == food { line.packages } else { 0 })
}

// `by` is the id of a staff account.
pub data HandOver { at: Moment, by: Text }

pub data Parcel {
  priority: Int,
  shares: List<Share>,
  leavers: List<Text>,  // members with no days in it, whose carry it takes over
  lines: List<Line>,
  hand_over: HandOver? = none,
}

pub fn Parcel.people(self) -> List<Text> { @shares.map(share => share.person) + @leavers }

// What each person in `shares` carries forward once this is handed over.
pub fn Parcel.carries(self) -> List<Amounts> {
  var carries = List.filled(@shares.size, Amounts())
  for line in @lines {
    for at, grams in rounding.split_evenly(line.carried_out(), @shares.size) {
      if grams != 0 { carries[at][line.food] = grams }
    }
  }

  carries
}

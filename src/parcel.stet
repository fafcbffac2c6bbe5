// What one household gets at one distribution.
import ./entitlement { Share }
import ./food { PackageGrams }

pub data Line {
  food: Text,
  ration_grams: Int,  // the full ration for the days that the parcel covers
  due_grams: Int,  // the same, after any cut
  carried_in: Int,  // what earlier rounding owes the household, or if negative, gave it in advance
  package_grams: PackageGrams,
  packages: Int,
}

pub fn Line.given_grams(self) -> Int { @packages * @package_grams }

pub fn Line.carried_out(self) -> Int { @carried_in + @due_grams - @given_grams() }

pub data Parcel { priority: Int, shares: List<Share>, lines: List<Line> }

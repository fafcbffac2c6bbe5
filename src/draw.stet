// What a priority group draws on one food. A household's advance counts toward its own rations, but
// it isn't in the warehouse, so it can't fill a neighbor's package.
part proofs/draw

import ./food { PackageGrams }
import ./proportion { part_of }
import ./rounding { packed_in }

pub type Draw {
  pub readonly package_grams: PackageGrams,
  pub readonly owed: List<Int>,  // each household's carry, and what it's due so far
  pub readonly total: Int,       // their sum, with the grams that didn't divide evenly among them
}

pub fn Draw.new(package_grams: PackageGrams, take carry: List<Int>) -> Draw {
  Draw { package_grams, total: carry.sum(), owed: carry }
}

// The amounts that are under half a package are added together, and count only if that is positive.
pub fn Draw.grams(self) -> Int {
  claim result == draw_of(@owed, @total, @package_grams)

  packed = @owed.sum(grams => if 2 * grams >= @package_grams { grams } else { 0 })
  packed + max(@total - packed, 0)
}

// The draw once `supplied` more grams are shared in proportion to the households' `rations`.
pub fn Draw.plus(self, rations: [Int], supplied: Size) -> Draw {
  require rations.size == @owed.size
  claim result.owed == with_parts(@owed, rations, supplied)
  claim result.total == @total + supplied and result.package_grams == @package_grams

  parts = proportion.in_proportion(rations, supplied)
  owed = List.filled_by(@owed.size, i => @owed[i] + parts[i])
  Draw { package_grams: @package_grams, owed, total: @total + supplied }
}

// The most of the `wanted` grams that can be shared by these `rations` without overdrawing the
// `stock_grams`, or 0 if any would.
pub fn Draw.room(self, rations: [Int], wanted: Size, stock_grams: Int) -> Int {
  require rations.all(ration => ration >= 0)
  claim @is_room(rations, wanted, stock_grams, result)

  // Unless some advances are left over, the whole of this fits.
  most = min(wanted, stock_grams - @total)
  if most <= 0 { return 0 }
  if @plus(rations, most).grams() <= stock_grams {
    prove every less in 1..=most { @fits(rations, less, stock_grams) } by {
      less_fits_too(self, rations, less, most, stock_grams)
    }

    return most
  }

  var low = 0, too_much = most
  while too_much - low > 1 {
    invariant (low == 0 or @fits(rations, low, stock_grams))
      and not @fits(rations, too_much, stock_grams)

    middle = low + (too_much - low) / 2
    if @plus(rations, middle).grams() <= stock_grams { low = middle } else { too_much = middle }
  }

  // The last few grams may fit only because they round down to nothing for everyone. If they
  // counted as supplied, they would be missing from the substitutes and the shortfalls.
  least = proportion.least_for_same_parts(rations, low)
  prove every less in 1..=least { @fits(rations, less, stock_grams) } by {
    less_fits_too(self, rations, less, low, stock_grams)
  }

  prove with_parts(@owed, rations, least) == with_parts(@owed, rations, low)
  prove every more in least..=wanted {
    not @fits(rations, more, stock_grams)
      or with_parts(@owed, rations, more) == with_parts(@owed, rations, least)
  } by {
    less_fits_too(self, rations, too_much, more, stock_grams)
    less_gives_no_more(@owed, rations, least, more)
    less_gives_no_more(@owed, rations, more, low)
  }

  least
}

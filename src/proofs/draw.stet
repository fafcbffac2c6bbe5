// The terms in which a draw is said to fit, and why the largest share that fits can be found.
part of draw

// The draw is the total, but never less than what is owed to those who round to a package.
pub spec fn draw_of(owed: [Int], total: Int, package_grams: PackageGrams) -> Int {
  max(total, packed_in(owed, package_grams))
}

// Each household's amount, with its part of `supplied`.
pub spec fn with_parts(owed: [Int], rations: [Int], supplied: Int) -> [Int] {
  range_list(0, owed.size)
    .map(i => owed[i] + part_of(rations.get(i) else 0, supplied, rations.sum()))
}

pub spec fn Draw.fits(self, rations: [Int], supplied: Int, stock_grams: Int) -> Bool {
  draw_of(with_parts(@owed, rations, supplied), @total + supplied, @package_grams) <= stock_grams
}

// No larger share of the `wanted` grams both fits the stock and gives anyone more.
pub spec fn Draw.is_room(self, rations: [Int], wanted: Int, stock_grams: Int, room: Int) -> Bool {
  0 <= room <= wanted
    and (every less in 1..=room { @fits(rations, less, stock_grams) })
    and every more in room..=wanted {
      not @fits(rations, more, stock_grams)
        or with_parts(@owed, rations, more) == with_parts(@owed, rations, room)
    }
}

proof fn less_gives_no_more(owed: [Int], rations: [Int], less: Int, more: Int) {
  require rations.all(ration => ration >= 0)
  claim if less <= more {
    every i in 0..owed.size {
      with_parts(owed, rations, less)[i] <= with_parts(owed, rations, more)[i]
    }
  }
}

// A smaller share never draws more, which is why the largest that fits can be found by bisection.
proof fn less_fits_too(draw: Draw, rations: [Int], less: Int, more: Int, stock_grams: Int) {
  require rations.all(ration => ration >= 0)
  claim if less <= more and draw.fits(rations, more, stock_grams) {
    draw.fits(rations, less, stock_grams)
  }

  if less <= more { less_gives_no_more(draw.owed, rations, less, more) }
}

// A food, and how much of it the warehouse has.

// These limits are far above any real need, and keep sums of grams from overflowing.
pub type PackageGrams = Int where 1 <= it <= 1_000_000
pub type Packages = Int where 0 <= it <= 1_000_000_000

pub data Food {
  package_grams: PackageGrams,
  in_stock: Packages = 0,
  reserved: Packages = 0,  // those of `in_stock` that are in parcels waiting to be handed over
} where reserved <= in_stock

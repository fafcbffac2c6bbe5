// A food, and how much of it the warehouse has.
import json { Json }
import ./scale { Amounts }

// These limits are far above any real need, and keep sums of grams from overflowing.
pub type PackageGrams = Int where 1 <= it <= 1_000_000
pub type Packages = Int where 0 <= it <= 1_000_000_000

pub type GramsPerKilo = Int where 1 <= it <= 100_000

// So many grams of `food` stand in for each missing kilogram of another.
pub data Substitute is Json { food: Text, grams_per_kg: GramsPerKilo }

pub data Food {
  package_grams: PackageGrams,
  in_stock: Packages = 0,
  reserved: Packages = 0,  // those of `in_stock` that are in parcels waiting to be handed over
  substitutes: List<Substitute> = [],  // in order of preference
} where reserved <= in_stock

pub fn Food.unreserved(self) -> Food {
  Food { ..self, in_stock: @in_stock - @reserved, reserved: 0 }
}

pub fn grams_in_stock(foods: Map<Text, Food>) -> Amounts {
  Map.of_pairs(foods.map((id, food) => (id, food.in_stock * food.package_grams)))
}

pub fn packages_in_stock(foods: Map<Text, Food>) -> Map<Text, Int> {
  Map.of_pairs(foods.map((id, food) => (id, Int(food.in_stock))))
}

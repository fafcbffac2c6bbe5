// The camps that scenes of several subjects start from. Each returns the admin, who is signed in.
import server/scenarios { TestClient }
import ./replies { Totals, totals }
import ./requests {
  add_family, add_food, add_household, arrive, day, log_in, open_through, set_rations,
}

// Rations start on 2027-03-01, with 200 g of rice a day below the age of five, and then 400 g. Rice
// comes in packages of 1 kg. Ann and Bo are in h-1, and Cy is in h-2. Bo turns five on 2027-03-04.
pub fn set_up_camp(rice_packages: Int) -> TestClient {
  admin = log_in("admin")
  add_food(admin, "rice", 1000, rice_packages)
  set_rations(admin, [("rice", 400)], under_five: [("rice", 200)], from: 0)
  for id in ["h-1", "h-2"] { add_household(admin, id, 1) }
  expect arrive(admin, "h-1", "2026-01-01", [("ann", "1990-01-01"), ("bo", "2022-03-04")]).status()
    == 201
  expect arrive(admin, "h-2", "2027-03-02", [("cy", "1980-01-01")]).status() == 201
  admin
}

// For the last 90 days, everyone's ration has been 400 g of rice a day.
pub fn set_up_rice(package_grams: Int, packages: Int) -> TestClient {
  admin = log_in("admin")
  add_food(admin, "rice", package_grams, packages)
  set_rations(admin, [("rice", 400)])
  admin
}

// Distribution 1 is open through day 29, with a parcel for the four people of "a".
pub fn set_up_open(rice_packages: Int, arrived: Int = 0) -> TestClient {
  admin = set_up_rice(1000, rice_packages)
  add_family(admin, "a", 4, arrived)
  picked = min(rice_packages, 4 * 400 * (30 - arrived) / 1000)
  opened = open_through(admin, day(29))
  expect opened.status() == 201
  expect totals(opened) == Totals { parcels: 1, deferred: 0, rice: picked }
  admin
}

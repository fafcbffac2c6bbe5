// Packages that are large beside a ration: empty parcels, deferred groups and advances.
import server/scenarios { TestClient }
import ../main { with_server }
import ./camps { set_up_rice }
import ./replies { carry_of, conflict, expect_to_keep_days, Line, line_of, Totals, totals }
import ./requests {
  add_family, add_food, add_household, add_to_ration, adjust_stock, arrive, close, collect, day,
  hand_over, open_through, put_substitute, set_priority, set_rations, top_up,
}

with scenarios

fn set_up_big_and_one(packages: Int) -> TestClient {
  admin = set_up_rice(5000, packages)
  add_family(admin, "big", 9)
  add_family(admin, "one", 1)
  admin
}

test "a household too small for a package takes its group's cut, in an empty parcel" {
  with_server(() => {
    admin = set_up_big_and_one(4)
    expect totals(open_through(admin, day(29))) == Totals { parcels: 2, deferred: 0, rice: 4 }
    expect admin.get("/distributions/1/picking-list").json_at("parcels.1")
      == `{"household":"one","priority":1,"status":"waiting","items":[]}`
    expect line_of(hand_over(admin, 1, "big"), "rice")
      == Line { ration: 108_000, due: 18_000, packages: 4, carried_on: -2000, short: 90_000 }
    empty = hand_over(admin, 1, "one")
    expect empty.int_at("covered.0.days") == 30
    expect line_of(empty, "rice")
      == Line { ration: 12_000, due: 2000, packages: 0, carried_on: 2000, short: 10_000 }
    expect hand_over(admin, 1, "one").text_at("error") == "already_handed_over"
    close(admin, 1)

    _ = adjust_stock(admin, "rice", 100)
    _ = open_through(admin, day(59))
    expect line_of(hand_over(admin, 2, "one"), "rice")
      == Line { ration: 12_000, due: 12_000, carried_in: 2000, packages: 3, carried_on: -1000 }
    expect line_of(hand_over(admin, 2, "big"), "rice")
      == Line { ration: 108_000, due: 108_000, carried_in: -2000, packages: 21, carried_on: 1000 }
  })
}

test "an empty parcel that isn't handed over lapses, and leaves its days owed" {
  with_server(() => {
    admin = set_up_big_and_one(4)
    _ = open_through(admin, day(29))
    _ = hand_over(admin, 1, "big")
    close(admin, 1)
    expect admin.get("/distributions/1/picking-list").text_at("parcels.1.status") == "lapsed"
    person = admin.get("/people/one-0")
    expect not person.contains("covered_through") and person.json_at("carry_grams") == "\{}"

    _ = adjust_stock(admin, "rice", 100)
    _ = open_through(admin, day(59))
    given = hand_over(admin, 2, "one")
    expect given.int_at("covered.0.days") == 60
    expect line_of(given, "rice")
      == Line { ration: 24_000, due: 24_000, packages: 5, carried_on: -1000 }
  })
}

test "a household that gives its only package back gets an empty parcel" {
  with_server(() => {
    admin = set_up_rice(5000, 2)
    for id in ["a", "b", "c"] { add_family(admin, id, 1) }
    expect totals(open_through(admin, day(29))) == Totals { parcels: 3, deferred: 0, rice: 2 }
    for id in ["a", "b"] {
      expect line_of(hand_over(admin, 1, id), "rice")
        == Line { ration: 12_000, due: 3333, packages: 1, carried_on: -1667, short: 8667 }
    }

    expect line_of(hand_over(admin, 1, "c"), "rice")
      == Line { ration: 12_000, due: 3333, packages: 0, carried_on: 3333, short: 8667 }
  })
}

test "a group that gets no package keeps its days, though an earlier group gets some" {
  (packages, left) = each((22, 0), (23, 5000))
  with_server(() => {
    admin = set_up_big_and_one(packages)
    for id in ["two", "three"] { add_family(admin, id, 1) }
    for id in ["one", "two", "three"] { set_priority(admin, id, 2) }
    opened = open_through(admin, day(29))
    expect totals(opened) == Totals { parcels: 1, deferred: 3, rice: 22 }
    expect opened.int_at("plan.groups.1.supplies.0.supplied_grams") == left
    expect_to_keep_days(admin, "one")
  })
}

test "sacks that are too large for every household stay on the shelf" {
  with_server(() => {
    admin = set_up_rice(25_000, 4)
    for i in 0..10 { add_family(admin, "h{i}", 1) }
    refused = open_through(admin, day(29))
    expect refused.status() == 409 and refused.text_at("error") == "nothing_to_distribute"
    expect_to_keep_days(admin, "h0")
  })
}

test "a group that gets no sack keeps them from the next" {
  with_server(() => {
    admin = set_up_rice(25_000, 4)
    for i in 0..9 { add_family(admin, "a{i}", 1) }
    add_family(admin, "b", 8)
    set_priority(admin, "b", 2)
    expect conflict(open_through(admin, day(29))) == "nothing_to_distribute"

    _ = adjust_stock(admin, "rice", 2)
    expect totals(open_through(admin, day(29))) == Totals { parcels: 1, deferred: 9, rice: 2 }
    expect line_of(hand_over(admin, 1, "b"), "rice")
      == Line { ration: 96_000, due: 42_000, packages: 2, carried_on: -8000, short: 54_000 }
  })
}

test "carry that is too small to pack keeps sacks on the shelf" {
  with_server(() => {
    admin = set_up_rice(25_000, 10)
    for i in 0..10 { add_family(admin, "a{i}", 1, arrived: -30) }
    add_family(admin, "b", 10, arrived: -30)
    first = collect(admin, open_through(admin, day(-1)))
    expect line_of(first["b"], "rice").packages == 5
    for i in 0..10 { expect carry_of(admin, "a{i}-0", "rice") == 12_000 }

    expect adjust_stock(admin, "rice", -1).int_at("in_stock") == 4
    expect conflict(open_through(admin, day(29))) == "nothing_to_distribute"

    _ = adjust_stock(admin, "rice", 1)
    second = collect(admin, open_through(admin, day(29)))
    for i in 0..10 {
      expect line_of(second["a{i}"], "rice").packages == if i < 5 { 1 } else { 0 }
    }

    expect line_of(second["b"], "rice").packages == 0
  })
}

test "a household with none of its foods in stock keeps its days, though its group gets packages" {
  with_server(() => {
    admin = set_up_rice(5000, 4)
    add_food(admin, "blend", 1000, 0)
    set_rations(admin, [("rice", 400)], under_five: [("blend", 100)])
    add_family(admin, "big", 9)
    add_household(admin, "one", 1)
    expect arrive(admin, "one", day(0), [("one-0", day(0))]).status() == 201

    expect totals(open_through(admin, day(29))) == Totals { parcels: 1, deferred: 1, rice: 4 }
    expect line_of(hand_over(admin, 1, "big"), "rice")
      == Line { ration: 108_000, due: 20_000, packages: 4, short: 88_000 }
    expect_to_keep_days(admin, "one")
  })
}

test "priority 1 keeps the sack that rounding gives it, and priority 2 shares the other" {
  with_server(() => {
    admin = set_up_rice(25_000, 2)
    add_family(admin, "a", 1, arrived: -3)
    for id in ["b", "c"] {
      add_family(admin, id, 2)
      set_priority(admin, id, 2)
    }

    opened = open_through(admin, day(29))
    expect totals(opened) == Totals { parcels: 3, deferred: 0, rice: 2 }
    expect opened.int_at("plan.groups.1.supplies.0.supplied_grams") == 25_000
    given = collect(admin, opened, ["a", "b", "c"])
    expect line_of(given["a"], "rice")
      == Line { ration: 13_200, due: 13_200, packages: 1, carried_on: -11_800 }
    expect line_of(given["b"], "rice")
      == Line { ration: 24_000, due: 12_500, packages: 1, carried_on: -12_500, short: 11_500 }
    expect line_of(given["c"], "rice")
      == Line { ration: 24_000, due: 12_500, packages: 0, carried_on: 12_500, short: 11_500 }
  })
}

// Each of "a0" to "a9" has one person, who has had a sack for 33 days and so carries -11,800 g.
fn set_up_advances() -> TestClient {
  admin = set_up_rice(25_000, 10)
  for i in 0..10 { add_family(admin, "a{i}", 1, arrived: -33) }
  given = collect(admin, open_through(admin, day(-1)))
  for i in 0..10 {
    expect line_of(given["a{i}"], "rice")
      == Line { ration: 13_200, due: 13_200, packages: 1, carried_on: -11_800 }
  }

  admin
}

// After those advances, there are 26 kg of rice for them and for families of ten and three.
fn set_up_shortage_after_advances() -> TestClient {
  admin = set_up_advances()
  add_food(admin, "rice", 1000, 26)
  add_family(admin, "b", 10)
  add_family(admin, "c", 3)
  admin
}

test "neighbors' advances hide no shortage, so families are cut evenly and topped up" {
  with_server(() => {
    admin = set_up_shortage_after_advances()
    given = collect(admin, open_through(admin, day(9)))
    expect line_of(given["b"], "rice")
      == Line { ration: 40_000, due: 20_000, packages: 20, short: 20_000 }
    expect line_of(given["c"], "rice")
      == Line { ration: 12_000, due: 6000, packages: 6, short: 6000 }
    for i in 0..10 {
      expect line_of(given["a{i}"], "rice") == Line {
        ration: 4000,
        due: 2000,
        carried_in: -11_800,
        packages: 0,
        carried_on: -9800,
        short: 2000,
      }
    }

    _ = adjust_stock(admin, "rice", 500)
    more = collect(admin, top_up(admin, 2))
    expect ["b", "c"].map(id => more[id].int_at("foods.0.packages")) == [20, 6]
    for i in 0..10 {
      expect line_of(more["a{i}"], "rice")
        == Line { ration: 2000, due: 2000, carried_in: -9800, packages: 0, carried_on: -7800 }
    }
  })
}

test "neighbors' advances hide no shortage of a substitute, or in a top-up" {
  with_server(() => {
    admin = set_up_shortage_after_advances()
    expect put_substitute(admin, "maize", "rice", 1000).status() == 200
    set_rations(admin, [("maize", 400)], from: 0)

    given = collect(admin, open_through(admin, day(9)))
    expect ["b", "c", "a0"].map(id => given[id].int_at("foods.1.packages")) == [20, 6, 0]
    expect ["b", "c", "a0"].map(id => given[id].int_at("foods.0.short_grams"))
      == [20_000, 6000, 2000]

    _ = adjust_stock(admin, "rice", 13)
    more = collect(admin, top_up(admin, 2))
    expect ["b", "c", "a0"].map(id => more[id].int_at("foods.1.packages")) == [10, 3, 0]
    expect ["b", "c", "a0"].map(id => more[id].int_at("foods.0.short_grams"))
      == [10_000, 3000, 1000]
  })
}

test "after neighbors' advances, a substitute makes up just what is missing, or none of it" {
  (maize, short) = each((99, 0), (0, 20_000))
  with_server(() => {
    admin = set_up_shortage_after_advances()
    add_food(admin, "maize", 1000, maize)
    expect put_substitute(admin, "rice", "maize", 1000).status() == 200

    opened = open_through(admin, day(9))
    expect opened.int_at("plan.groups.0.supplies.0.supplied_grams") == 46_000
    given = collect(admin, opened)["b"]
    expect line_of(given, "rice") == Line { ration: 40_000, due: 20_000, packages: 20, short }
    if maize > 0 {
      expect line_of(given, "maize") == Line { ration: 0, due: 20_000, packages: 20 }
    }
  })
}

test "neighbors' advances give priority 2 no sack that priority 1 needs" {
  (sacks, people, through, expected) = each(
    (2, 9, 13, Line { ration: 50_400, due: 50_000, packages: 2, short: 400 }),
    (1, 8, 6, Line { ration: 22_400, due: 22_400, packages: 1, carried_on: -2600 }),
  )

  with_server(() => {
    admin = set_up_advances()
    _ = adjust_stock(admin, "rice", sacks)
    add_family(admin, "b", people)
    add_family(admin, "c", 9)
    set_priority(admin, "c", 2)

    opened = open_through(admin, day(through))
    given = collect(admin, opened)
    expect line_of(given["b"], "rice") == expected
    expect totals(opened) == Totals { parcels: 11, deferred: 1, rice: sacks } and not given.has("c")
  })
}

// The owner has chosen to keep this, and README.md lists it as a limit.
test "families that would each round up to the only sack get none, and the next group may" {
  with_server(() => {
    admin = set_up_advances()
    _ = adjust_stock(admin, "rice", 1)
    for id in ["b", "c", "d", "e"] { add_family(admin, id, 3) }
    set_priority(admin, "e", 2)
    given = collect(admin, open_through(admin, day(13)))
    expect given.keys() == ["e"]
    expect line_of(given["e"], "rice")
      == Line { ration: 16_800, due: 16_800, packages: 1, carried_on: -8200 }
  })
}

test "after months of oil in large cans, the last goes to priority 1, and priority 2 is topped up" {
  with_server(() => {
    admin = set_up_rice(1000, 5000)
    add_to_ration(admin, "oil", 30, package_grams: 5000, packages: 20)
    for i in 0..20 { add_family(admin, "a{i}", 1, arrived: -90) }
    for through in [-61, -31, -1] { _ = collect(admin, open_through(admin, day(through))) }

    _ = adjust_stock(admin, "oil", 1)
    add_family(admin, "b", 5)
    add_family(admin, "c", 6)
    set_priority(admin, "c", 2)
    given = collect(admin, open_through(admin, day(29)))
    expect line_of(given["b"], "oil")
      == Line { ration: 4500, due: 4500, packages: 1, carried_on: -500 }
    expect line_of(given["c"], "oil") == Line { ration: 5400, due: 0, packages: 0, short: 5400 }
    expect line_of(given["c"], "rice") == Line { ration: 72_000, due: 72_000, packages: 72 }

    _ = adjust_stock(admin, "oil", 50)
    more = collect(admin, top_up(admin, 4))
    expect more.keys() == ["c"]
    expect line_of(more["c"], "oil")
      == Line { ration: 5400, due: 5400, packages: 1, carried_on: 400 }
  })
}

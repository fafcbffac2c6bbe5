// What a late parcel gets when food is short: its group's cut, and the grams that the stock lacks.
import server/scenarios { Reply, TestClient }
import ../main { with_server }
import ./camps { set_up_open, set_up_rice }
import ./replies {
  carry_of, conflict, expect_to_keep_days, Line, line_of, packages_of_rice, rice_short,
  short_of_rice, shortfalls, Stock, stock_of, Totals, totals,
}
import ./requests {
  add_family, add_food, add_household, add_parcel, add_to_ration, adjust_stock, close, collect, day,
  hand_over, let_maize_replace_rice, open_through, record_birth, set_priority, set_rations, top_up,
}

with scenarios

test "a late household gets the last of the rice, and the next keeps its days" {
  with_server(() => {
    admin = set_up_open(60)
    add_family(admin, "b", 2)
    set_priority(admin, "b", 2)
    expect add_parcel(admin, 1, "b").int_at("priority") == 2
    expect line_of(hand_over(admin, 1, "b"), "rice")
      == Line { ration: 24_000, due: 12_000, packages: 12, short: 12_000 }
    for id in ["b-0", "b-1"] { expect shortfalls(admin, id) == rice_short(6000) }

    add_family(admin, "c", 1)
    set_priority(admin, "c", 3)
    expect conflict(add_parcel(admin, 1, "c")) == "nothing_to_distribute"
    expect_to_keep_days(admin, "c")
  })
}

test "a late household takes its group's cut though more food has come, and is topped up with it" {
  with_server(() => {
    admin = set_up_open(24)
    _ = adjust_stock(admin, "rice", 100)
    add_family(admin, "b", 2)
    expect add_parcel(admin, 1, "b").status() == 201
    given = collect(admin, admin.get("/distributions/1"), ["a", "b"])
    expect line_of(given["b"], "rice")
      == Line { ration: 24_000, due: 12_000, packages: 12, short: 12_000 }
    expect short_of_rice(given) == [24_000, 12_000]
    expect packages_of_rice(collect(admin, top_up(admin, 1), ["a", "b"])) == [24, 12]
  })
}

test "a late household of a lower priority can get more than one that takes its group's cut" {
  with_server(() => {
    admin = set_up_open(24)
    _ = adjust_stock(admin, "rice", 500)
    for id in ["b", "c"] { add_family(admin, id, 3) }
    set_priority(admin, "c", 99)
    for id in ["b", "c"] { expect add_parcel(admin, 1, id).status() == 201 }

    expect line_of(hand_over(admin, 1, "b"), "rice")
      == Line { ration: 36_000, due: 18_000, packages: 18, short: 18_000 }
    expect line_of(hand_over(admin, 1, "c"), "rice")
      == Line { ration: 36_000, due: 36_000, packages: 36, short: 0 }
  })
}

test "a deferred baby can't be added when its food comes, and gets it in the next distribution" {
  with_server(() => {
    admin = set_up_rice(1000, 500)
    add_food(admin, "blend", 1000, 0)
    set_rations(admin, [("rice", 400)], under_five: [("blend", 100)])
    add_family(admin, "a", 4)
    add_household(admin, "b", 1)
    record_birth(admin, "a-4", "a")
    record_birth(admin, "b-0", "b")
    opened = open_through(admin, day(29))
    expect totals(opened) == Totals { parcels: 1, deferred: 1, rice: 48 }

    _ = adjust_stock(admin, "blend", 500)
    expect conflict(add_parcel(admin, 1, "b")) == "nothing_to_distribute"
    expect line_of(collect(admin, opened, ["a"])["a"], "rice").packages == 48

    next = collect(admin, open_through(admin, day(29)))
    expect next.keys() == ["b"]
    expect line_of(next["b"], "blend") == Line { ration: 3000, due: 3000, packages: 3 }
  })
}

test "a late household isn't cut deeper than its group, but a new substitute can fill its share" {
  with_server(() => {
    admin = set_up_open(59)
    add_family(admin, "b", 2)
    expect conflict(add_parcel(admin, 1, "b")) == "uneven_cut"
    expect_to_keep_days(admin, "b")

    let_maize_replace_rice(admin, 40)
    expect add_parcel(admin, 1, "b").status() == 201
    expect admin.get("/distributions/1/picking-list").json_at("total_packages")
      == `{"maize":33,"rice":59}`
    expect stock_of(admin) == Stock { in_stock: 40, reserved: 33 }
    close(admin, 1)
    expect stock_of(admin) == Stock { in_stock: 40, reserved: 0 }
  })
}

test "the first of a deferred group to be added sets the cut for the next" {
  with_server(() => {
    admin = set_up_rice(1000, 12)
    for id in ["a", "b", "c"] { add_family(admin, id, 1) }
    for id in ["b", "c"] { set_priority(admin, id, 2) }
    opened = open_through(admin, day(29))
    expect totals(opened) == Totals { parcels: 1, deferred: 2, rice: 12 }

    for (id, packages) in [("b", 9), ("c", 100)] {
      _ = adjust_stock(admin, "rice", packages)
      expect add_parcel(admin, 1, id).status() == 201
    }

    expect totals(admin.get("/distributions/1")) == Totals { parcels: 3, deferred: 2, rice: 30 }
    expect short_of_rice(collect(admin, opened, ["a", "b", "c"])) == [0, 3000, 3000]
  })
}

// Salt is a sixth short for the four people of "a". Returns the receipt of "b", which came late.
fn add_family_when_salt_is_short(admin: TestClient) -> Reply {
  add_to_ration(admin, "salt", 5, package_grams: 100, packages: 5)
  add_family(admin, "a", 4)
  opened = open_through(admin, day(29))
  add_family(admin, "b", 3)
  expect add_parcel(admin, 1, "b").status() == 201
  collect(admin, opened)["b"]
}

test "a late family is fed though the salt has gone, and its share of that is carried forward" {
  with_server(() => {
    admin = set_up_rice(1000, 500)
    given = add_family_when_salt_is_short(admin)
    expect line_of(given, "rice") == Line { ration: 36_000, due: 36_000, packages: 36 }
    expect line_of(given, "salt")
      == Line { ration: 450, due: 375, packages: 0, carried_on: 375, short: 75 }

    _ = adjust_stock(admin, "salt", 50)
    next = collect(admin, open_through(admin, day(59)))
    expect line_of(next["b"], "salt")
      == Line { ration: 450, due: 450, carried_in: 375, packages: 8, carried_on: 25 }
  })
}

test "what a late family lacked takes no package from an earlier group" {
  with_server(() => {
    admin = set_up_rice(1000, 500)
    _ = add_family_when_salt_is_short(admin)
    set_priority(admin, "b", 2)
    _ = adjust_stock(admin, "salt", 6)
    next = collect(admin, open_through(admin, day(59)))
    expect line_of(next["a"], "salt") == Line { ration: 600, due: 600, packages: 6 }
    expect line_of(next["b"], "rice") == Line { ration: 36_000, due: 36_000, packages: 36 }
    expect line_of(next["b"], "salt")
      == Line { ration: 450, due: 0, carried_in: 375, packages: 0, carried_on: 375, short: 450 }
  })
}

test "a late family is fed though its group is due oil from an advance alone" {
  with_server(() => {
    admin = set_up_rice(1000, 500)
    add_to_ration(admin, "oil", 30, package_grams: 900, packages: 2)
    add_family(admin, "a", 4, arrived: -13)
    _ = collect(admin, open_through(admin, day(-1)))
    _ = open_through(admin, day(29))

    add_family(admin, "b", 3)
    expect add_parcel(admin, 2, "b").status() == 201
    given = hand_over(admin, 2, "b")
    expect line_of(given, "rice") == Line { ration: 36_000, due: 36_000, packages: 36 }
    expect line_of(given, "oil")
      == Line { ration: 2700, due: 180, packages: 0, carried_on: 180, short: 2520 }
  })
}

test "a late household may lack up to half of what it's due" {
  (rice, people, arrived, expected) = each(
    (66, 3, 0, Line { ration: 36_000, due: 36_000, packages: 18, carried_on: 18_000 }),
    (60, 1, -1, Line { ration: 12_400, due: 12_400, packages: 12, carried_on: 400 }),
  )

  with_server(() => {
    admin = set_up_open(rice)
    add_family(admin, "b", people, arrived)
    expect add_parcel(admin, 1, "b").status() == 201
    expect line_of(hand_over(admin, 1, "b"), "rice") == expected
    expect shortfalls(admin, "b-0") == "[]"
  })
}

test "a late household that would lack over half is refused, and told of which foods" {
  (rice, salt, code, named) = each(
    (65, 0, "uneven_cut", "rice"),
    (48, 99, "uneven_cut", "rice"),
    (65, 6, "uneven_cut", "rice salt"),
    (48, 0, "nothing_to_distribute", ""),
  )

  with_server(() => {
    admin = set_up_rice(1000, rice)
    if salt > 0 {
      add_to_ration(admin, "salt", 5, package_grams: 100, packages: salt)
    }

    add_family(admin, "a", 4)
    _ = open_through(admin, day(29))
    add_family(admin, "b", 3)

    refused = add_parcel(admin, 1, "b")
    expect conflict(refused) == code
    expect ["rice", "salt"].filter(food => refused.text_at("message").contains(food)).join(" ")
      == named
    expect_to_keep_days(admin, "b")
    expect stock_of(admin) == Stock { in_stock: rice, reserved: 48 }
  })
}

test "a refusal names every lacking food, however many there are" {
  with_server(() => {
    admin = set_up_rice(1000, 500)
    ids = List.filled_by(150, i => i.zero_pad(40))
    for id in ids { add_food(admin, id, 12_000, 1) }
    set_rations(admin, ids.map(id => (id[..], 400)) + [("rice", 400)])
    add_family(admin, "a", 1)
    _ = open_through(admin, day(29))

    add_family(admin, "b", 1)
    expect add_parcel(admin, 1, "b").text_at("message")
      == "over half of its share is lacking, with too little free of {ids.join(", ")}"
  })
}

type Packs = Int where 0 <= it <= 8
type FamilySize = Int where 1 <= it <= 4

test "whatever is left of its lesser foods, a late family gets its rice and loses no gram" (
  oil: Packs,
  salt: Packs,
  people: FamilySize,
) {
  set_time_limit(120s)
  with_server(() => {
    admin = set_up_rice(1000, 500)
    add_food(admin, "oil", 900, oil)
    add_food(admin, "salt", 100, salt)
    set_rations(admin, [("rice", 400), ("oil", 30), ("salt", 5)])
    add_family(admin, "a", 4)
    opened = open_through(admin, day(29))
    add_family(admin, "b", people)
    expect add_parcel(admin, 1, "b").status() == 201

    given = collect(admin, opened)
    for (food, size) in [("oil", 900), ("rice", 1000), ("salt", 100)] {
      Line { ration, packages, short, .. } = line_of(given["b"], food)
      expect short == (line_of(given["a"], food).short * people).ceil_div(4)
      carried = List.filled_by(people, i => carry_of(admin, "b-{i}", food)).sum()
      expect packages * size + carried == ration - short
      if food == "rice" { expect packages == 12 * people }
    }
  })
}

// Adding a household to an open distribution: whom its parcel counts, and when it's refused.
// late_cuts.tests has what it gets when food is short.
import tasks
import server/scenarios { anonymous, kill, start }
import ../main { with_server }
import ./camps { set_up_open, set_up_rice }
import ./replies {
  conflict, dates_of, Line, line_of, packages_of_rice, rice_short, short_of_rice, short_total,
  shortfalls, Stock, stock_of, Totals, totals,
}
import ./requests {
  add_family, add_food, add_household, add_parcel, adjust_stock, close, collect, come_back, day,
  depart, hand_over, hire, let_maize_replace_rice, move, open_through, record_birth, set_rations,
  top_up,
}

with scenarios

test "a late family is added to the picking list, and collects like any other" {
  with_server(() => {
    admin = set_up_open(100)
    groups = admin.get("/distributions/1").json_at("plan.groups")
    add_family(admin, "b", 3)
    added = add_parcel(hire(admin, "mo", "manager"), 1, "b")
    expect added.status() == 201
    expect added.body
      == `{"household":"b","priority":1,"status":"waiting","items":[{"food":"rice","package_grams":1000,"packages":36}]}`

    kill()
    start([])
    list = admin.get("/distributions/1/picking-list")
    expect list.int_at("parcels.0.items.0.packages") == 48
      and list.json_at("parcels.1") == added.body
    expect list.json_at("total_packages") == `{"rice":84}`
    expect stock_of(admin) == Stock { in_stock: 100, reserved: 84 }
    shown = admin.get("/distributions/1")
    expect totals(shown) == Totals { parcels: 2, deferred: 0, rice: 84 }
    expect shown.json_at("plan.groups") == groups and shown.int_at("plan.groups.0.households") == 1

    given = collect(admin, shown, ["a", "b"])["b"]
    expect stock_of(admin) == Stock { in_stock: 16, reserved: 0 }
    expect given.int_at("covered.size") == 3
    for i in 0..3 {
      expect given.json_at("covered.{i}.dates") == dates_of([(0, 29)])
    }

    _ = adjust_stock(admin, "rice", 100)
    expect packages_of_rice(collect(admin, open_through(admin, day(59)), ["a", "b"])) == [48, 36]
  })
}

test "late parcels go by the rations that their distribution opened with" {
  with_server(() => {
    admin = set_up_open(100)
    first = hand_over(admin, 1, "a")
    set_rations(admin, [("rice", 500)], from: 10)
    for (id, arrived) in [("b", -1), ("c", 1)] {
      add_family(admin, id, 1, arrived)
      expect add_parcel(admin, 1, id).status() == 201
    }

    expect line_of(hand_over(admin, 1, "b"), "rice")
      == Line { ration: 12_400, due: 12_400, packages: 12, carried_on: 400 }
    expect line_of(hand_over(admin, 1, "c"), "rice")
      == Line { ration: 11_600, due: 11_600, packages: 12, carried_on: -400 }
    expect admin.get("/distributions/1/picking-list").int_at("total_packages.rice") == 72
    expect admin.get("/distributions/1/receipts/a").body == first.body
  })
}

test "a late parcel has today's package size, so a picking list's total can mix two" {
  with_server(() => {
    admin = set_up_open(48)
    expect line_of(hand_over(admin, 1, "a"), "rice").packages == 48
    add_food(admin, "rice", 5000, 20)
    add_family(admin, "b", 3)
    expect add_parcel(admin, 1, "b").status() == 201

    list = admin.get("/distributions/1/picking-list")
    expect [0, 1].map(i => list.int_at("parcels.{i}.items.0.package_grams")) == [1000, 5000]
    expect list.json_at("total_packages") == `{"rice":55}`
    expect line_of(hand_over(admin, 1, "b"), "rice")
      == Line { ration: 36_000, due: 36_000, packages: 7, carried_on: 1000 }
  })
}

test "a late parcel holds its people and its packages until it lapses" {
  with_server(() => {
    admin = set_up_open(100)
    add_family(admin, "b", 3)
    _ = add_parcel(admin, 1, "b")
    expect conflict(admin.delete("/people/b-0")) == "in_a_parcel"
    expect conflict(adjust_stock(admin, "rice", -17)) == "reserved"

    _ = hand_over(admin, 1, "a")
    close(admin, 1)
    expect admin.get("/distributions/1/picking-list").text_at("parcels.1.status") == "lapsed"
    expect stock_of(admin) == Stock { in_stock: 52, reserved: 0 }
    _ = adjust_stock(admin, "rice", 100)
    expect packages_of_rice(collect(admin, open_through(admin, day(59)), ["a", "b"])) == [48, 72]
  })
}

test "a late parcel has substitutes and shortfalls, and is topped up, but none joins a top-up" {
  with_server(() => {
    admin = set_up_rice(1000, 0)
    let_maize_replace_rice(admin, 200)
    add_food(admin, "oil", 900, 0)
    set_rations(admin, [("rice", 400), ("oil", 30)])
    add_family(admin, "a", 4)
    opened = open_through(admin, day(29))
    expect opened.json_at("plan.packages") == `{"maize":120}`

    add_family(admin, "b", 1)
    expect add_parcel(admin, 1, "b").json_at("items")
      == `[{"food":"maize","package_grams":500,"packages":30}]`
    given = collect(admin, opened, ["a", "b"])["b"]
    expect [1, 2].map(i => given.text_at("foods.{i}.food")) == ["oil", "rice"]
    expect [1, 2].map(i => given.int_at("foods.{i}.short_grams")) == [900, 0]
    expect short_total(admin, 1) == `{"oil":4500}`

    _ = adjust_stock(admin, "oil", 5)
    topping_up = top_up(admin, 1)
    expect conflict(add_parcel(admin, 2, "b")) == "is_top_up"
    expect collect(admin, topping_up, ["a", "b"]).map((_, oil) => oil.int_at("foods.0.packages"))
      == [4, 1]
    expect conflict(add_parcel(admin, 2, "b")) == "closed"
  })
}

test "a late parcel's refusals come in order and save nothing, and only a manager adds one" {
  with_server(() => {
    admin = set_up_open(100)
    list = admin.get("/distributions/1/picking-list").body
    add_family(admin, "b", 1)
    add_household(admin, "e", 1)
    add_family(admin, "gone", 1, arrived: -10)
    depart(admin, "gone-0", -1)

    for role in ["registrar", "distributor"] {
      expect add_parcel(hire(admin, role, role), 1, "b").status() == 403
    }

    expect add_parcel(anonymous(), 1, "b").status() == 401
    for id in ["b", "nobody"] { expect add_parcel(admin, 9, id).status() == 404 }
    unknown = add_parcel(admin, 1, "nobody")
    expect unknown.status() == 400 and unknown.text_at("error") == "no_such_household"
    for id in ["e", "gone"] {
      expect conflict(add_parcel(admin, 1, id)) == "nothing_to_distribute"
    }

    expect conflict(add_parcel(admin, 1, "a")) == "already_has_parcel"
    expect admin.get("/distributions/1/picking-list").body == list
    expect stock_of(admin) == Stock { in_stock: 100, reserved: 48 }

    _ = hand_over(admin, 1, "a")
    expect conflict(add_parcel(admin, 1, "a")) == "already_has_parcel"
    close(admin, 1)
    for id in ["a", "b"] { expect conflict(add_parcel(admin, 1, id)) == "closed" }
    expect add_parcel(admin, 1, "nobody").body == unknown.body
  })
}

test "a baby who is born after its household was picked waits for the next distribution" {
  with_server(() => {
    admin = set_up_rice(1000, 500)
    add_family(admin, "a", 4, arrived: -1)
    opened = open_through(admin, day(28))
    record_birth(admin, "a-4", "a")
    expect conflict(add_parcel(admin, 1, "a")) == "already_has_parcel"
    expect packages_of_rice(collect(admin, opened, ["a"])) == [48]

    given = collect(admin, open_through(admin, day(58)), ["a"])["a"]
    expect List.filled_by(5, i => given.int_at("covered.{i}.days")) == [30, 30, 30, 30, 59]
    expect line_of(given, "rice")
      == Line { ration: 71_600, due: 71_600, packages: 72, carried_on: -400 }
  })
}

test "someone who returns after the opening brings their carry to a late parcel" {
  with_server(() => {
    admin = set_up_rice(1000, 100)
    add_family(admin, "a", 4)
    add_family(admin, "b", 1, arrived: -10)
    expect line_of(collect(admin, open_through(admin, day(-5)), ["b"])["b"], "rice")
      == Line { ration: 2400, due: 2400, packages: 2, carried_on: 400 }
    depart(admin, "b-0", -5)
    _ = open_through(admin, day(29))

    come_back(admin, "b-0", "b", -1)
    expect add_parcel(admin, 2, "b").status() == 201
    given = hand_over(admin, 2, "b")
    expect given.json_at("covered.0.dates") == dates_of([(-1, 29)])
    expect line_of(given, "rice")
      == Line { ration: 12_400, due: 12_400, carried_in: 400, packages: 13, carried_on: -200 }
  })
}

test "someone who moves to a late household isn't given their days twice, and loses none" {
  order = each("", "a", "b", "a b", "b a").words().map(id => copy id)
  with_server(() => {
    admin = set_up_open(100)
    add_family(admin, "b", 1)
    add_household(admin, "e", 1)
    _ = move(admin, ["a-0"], "e")
    expect conflict(add_parcel(admin, 1, "e")) == "nothing_to_distribute"
    _ = move(admin, ["a-0"], "b")
    expect add_parcel(admin, 1, "b").int_at("items.0.packages") == 12

    // The same goes for someone who moves out of a late parcel.
    _ = move(admin, ["b-0"], "e")
    expect conflict(add_parcel(admin, 1, "e")) == "nothing_to_distribute"

    _ = collect(admin, admin.get("/distributions/1"), order)
    for (now_in, picked_in) in [("b", "a"), ("e", "b")] {
      expect admin.get("/households/{now_in}?through={day(29)}").json_at("ration_grams")
        == if order.has(picked_in) { `{}` } else { `{"rice":12000}` }
    }
  })
}

test "days that follow those of a waiting parcel can be added once it's handed over" {
  with_server(() => {
    admin = set_up_rice(1000, 100)
    add_family(admin, "a", 2, arrived: -10)
    depart(admin, "a-0", -6)
    _ = open_through(admin, day(29))
    add_household(admin, "b", 1)
    come_back(admin, "a-0", "b", 0)
    expect conflict(add_parcel(admin, 1, "b")) == "nothing_to_distribute"

    expect hand_over(admin, 1, "a").json_at("covered.0.dates") == dates_of([(-10, -6)])
    expect add_parcel(admin, 1, "b").status() == 201
    expect hand_over(admin, 1, "b").json_at("covered.0.dates") == dates_of([(0, 29)])
  })
}

test "carry that a waiting parcel took over from someone who left isn't counted again" {
  (has_returned, order) = (each(false, true), each("a b", "b a").words().map(id => copy id))
  with_server(() => {
    admin = set_up_rice(1000, 100)
    add_family(admin, "a", 2, arrived: -10)
    expect line_of(collect(admin, open_through(admin, day(-8)), ["a"])["a"], "rice")
      == Line { ration: 2400, due: 2400, packages: 2, carried_on: 400 }
    depart(admin, "a-0", -8)
    opened = open_through(admin, day(29))

    add_family(admin, "b", 1)
    if has_returned { come_back(admin, "a-0", "b", 0) } else { _ = move(admin, ["a-0"], "b") }
    expect add_parcel(admin, 2, "b").status() == 201
    _ = collect(admin, opened, order)
    expect line_of(admin.get("/distributions/2/receipts/a"), "rice")
      == Line { ration: 14_800, due: 14_800, carried_in: 400, packages: 15, carried_on: 200 }
    expect line_of(admin.get("/distributions/2/receipts/b"), "rice")
      == Line { ration: 12_000, due: 12_000, packages: 12 }
    expect admin.get("/people/a-0").text_at("covered_through") == day(-8)
  })
}

test "someone whom two parcels of one distribution leave short is topped up for both" {
  with_server(() => {
    admin = set_up_rice(1000, 9)
    add_family(admin, "a", 2, arrived: -10)
    depart(admin, "a-0", -6)
    opened = open_through(admin, day(29))
    _ = hand_over(admin, 1, "a")
    expect shortfalls(admin, "a-0") == rice_short(1000)

    add_household(admin, "b", 1)
    come_back(admin, "a-0", "b", 0)
    _ = adjust_stock(admin, "rice", 6)
    expect add_parcel(admin, 1, "b").status() == 201
    expect short_of_rice(collect(admin, opened, ["b"])) == [6000]
    expect shortfalls(admin, "a-0") == rice_short(7000)
      and short_total(admin, 1) == `{"rice":15000}`

    _ = adjust_stock(admin, "rice", 100)
    given = collect(admin, top_up(admin, 1), ["a", "b"])
    expect packages_of_rice(given) == [8, 7] and short_total(admin, 1) == `{}`
    expect given["b"].json_at("topped_up.0.dates") == dates_of([(-10, -6), (0, 29)])
  })
}

test "managers who add parcels at once give a household one, and promise no package twice" {
  set_time_limit(120s)
  with_server(() => {
    admin = set_up_open(84)
    for id in ["b", "c"] { add_family(admin, id, 3) }
    statuses = simulate(only: [], () => tasks.map_index(3, i => {
      add_parcel(admin, 1, ["b", "b", "c"][i]).status()
    }))

    expect statuses.sorted() == [201, 409, 409]
    expect totals(admin.get("/distributions/1")) == Totals { parcels: 2, deferred: 0, rice: 84 }
    expect stock_of(admin) == Stock { in_stock: 84, reserved: 84 }
  })
}

test "a parcel that is added during a move, a removal and a hand-over feeds nobody twice" {
  set_time_limit(120s)
  with_server(() => {
    admin = set_up_open(100)
    add_family(admin, "b", 2)
    (added, removed, _, _) = simulate(
      only: [],
      () => tasks.all(
        () => add_parcel(admin, 1, "b").status(),
        () => admin.delete("/people/b-0").status(),
        () => move(admin, ["a-0"], "b"),
        () => hand_over(admin, 1, "a"),
      ),
    )

    expect added == 201 and hand_over(admin, 1, "b").status() == 201
    expect stock_of(admin) == Stock { in_stock: if removed == 204 { 40 } else { 28 }, reserved: 0 }
  })
}

test "whatever fails, a retry of a late parcel reserves nothing twice" {
  set_time_limit(120s)
  with_server(() => {
    admin = set_up_open(100)
    add_family(admin, "b", 3)
    retrying = admin.with_header("idempotency-key", "late")
    _ = simulate(() => add_parcel(retrying, 1, "b"))

    expect add_parcel(retrying, 1, "b").status() == 201
    expect totals(admin.get("/distributions/1")) == Totals { parcels: 2, deferred: 0, rice: 84 }
    expect stock_of(admin) == Stock { in_stock: 100, reserved: 84 }
  })
}

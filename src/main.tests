// These tests run the real server on a simulated network, disk and clock, which starts on
// 2027-03-01.
import json
import tasks
import server/access_test { Customer }
import server/request_search
import server/scenarios { anonymous, kill, Reply, start, TestClient }
import server/two_worlds
import ./scenes/camps { set_up_camp, set_up_open, set_up_rice }
import ./scenes/replies {
  carry_of, conflict, dates_of, expect_to_keep_days, Line, line_of, packages_of_rice, rice_short,
  short_of_rice, short_total, shortfalls, Stock, stock_of, Totals, totals,
}
import ./scenes/requests {
  add_account, add_family, add_food, add_household, add_parcel, add_to_ration, adjust_stock, arrive,
  close, collect, come_back, day, depart, hand_over, hire, let_maize_replace_rice, log_in, move,
  open_through, set_priority, set_rations, top_up,
}

with scenarios

pub fn with_server(scene: fn()) {
  scenarios.run(main, settings: ["ADMIN_NAME=admin", "ADMIN_PASSWORD=admin password"], scene)
}

test "a late family is added to the picking list, and collects like any other" {
  with_server(() => {
    admin = set_up_open(100)
    groups = admin.get("/distributions/1").json_at("plan.groups")
    add_family(admin, "b", 3)
    added = add_parcel(hire(admin, "mo", "manager"), 1, "b")
    expect added.status() == 201
    expect added.body
      == `{"household":"b","priority":1,"status":"waiting","items":[{"food":"rice","package_grams":1000,"packages":36}]}`

    kill()
    start([])
    list = admin.get("/distributions/1/picking-list")
    expect list.int_at("parcels.0.items.0.packages") == 48
      and list.json_at("parcels.1") == added.body
    expect list.json_at("total_packages") == `{"rice":84}`
    expect stock_of(admin) == Stock { in_stock: 100, reserved: 84 }
    shown = admin.get("/distributions/1")
    expect totals(shown) == Totals { parcels: 2, deferred: 0, rice: 84 }
    expect shown.json_at("plan.groups") == groups and shown.int_at("plan.groups.0.households") == 1

    given = collect(admin, shown, ["a", "b"])["b"]
    expect stock_of(admin) == Stock { in_stock: 16, reserved: 0 }
    expect given.int_at("covered.size") == 3
    for i in 0..3 {
      expect given.json_at("covered.{i}.dates") == dates_of([(0, 29)])
    }

    _ = adjust_stock(admin, "rice", 100)
    expect packages_of_rice(collect(admin, open_through(admin, day(59)), ["a", "b"])) == [48, 36]
  })
}

test "late parcels go by the rations that their distribution opened with" {
  with_server(() => {
    admin = set_up_open(100)
    first = hand_over(admin, 1, "a")
    set_rations(admin, [("rice", 500)], from: 10)
    for (id, arrived) in [("b", -1), ("c", 1)] {
      add_family(admin, id, 1, arrived)
      expect add_parcel(admin, 1, id).status() == 201
    }

    expect line_of(hand_over(admin, 1, "b"), "rice")
      == Line { ration: 12_400, due: 12_400, packages: 12, carried_on: 400 }
    expect line_of(hand_over(admin, 1, "c"), "rice")
      == Line { ration: 11_600, due: 11_600, packages: 12, carried_on: -400 }
    expect admin.get("/distributions/1/picking-list").int_at("total_packages.rice") == 72
    expect admin.get("/distributions/1/receipts/a").body == first.body
  })
}

test "a late parcel holds its people and its packages until it lapses" {
  with_server(() => {
    admin = set_up_open(100)
    add_family(admin, "b", 3)
    _ = add_parcel(admin, 1, "b")
    expect conflict(admin.delete("/people/b-0")) == "in_a_parcel"
    expect conflict(adjust_stock(admin, "rice", -17)) == "reserved"

    _ = hand_over(admin, 1, "a")
    close(admin, 1)
    expect admin.get("/distributions/1/picking-list").text_at("parcels.1.status") == "lapsed"
    expect stock_of(admin) == Stock { in_stock: 52, reserved: 0 }
    _ = adjust_stock(admin, "rice", 100)
    expect packages_of_rice(collect(admin, open_through(admin, day(59)), ["a", "b"])) == [48, 72]
  })
}

test "a late parcel has substitutes and shortfalls, and is topped up, but none joins a top-up" {
  with_server(() => {
    admin = set_up_rice(1000, 0)
    let_maize_replace_rice(admin, 200)
    add_food(admin, "oil", 900, 0)
    set_rations(admin, [("rice", 400), ("oil", 30)])
    add_family(admin, "a", 4)
    opened = open_through(admin, day(29))
    expect opened.json_at("plan.packages") == `{"maize":120}`

    add_family(admin, "b", 1)
    expect add_parcel(admin, 1, "b").json_at("items")
      == `[{"food":"maize","package_grams":500,"packages":30}]`
    given = collect(admin, opened, ["a", "b"])["b"]
    expect [1, 2].map(i => given.text_at("foods.{i}.food")) == ["oil", "rice"]
    expect [1, 2].map(i => given.int_at("foods.{i}.short_grams")) == [900, 0]
    expect short_total(admin, 1) == `{"oil":4500}`

    _ = adjust_stock(admin, "oil", 5)
    topping_up = top_up(admin, 1)
    expect conflict(add_parcel(admin, 2, "b")) == "is_top_up"
    expect collect(admin, topping_up, ["a", "b"]).map((_, oil) => oil.int_at("foods.0.packages"))
      == [4, 1]
    expect conflict(add_parcel(admin, 2, "b")) == "closed"
  })
}

test "a late household gets the last of the rice, and the next keeps its days" {
  with_server(() => {
    admin = set_up_open(60)
    add_family(admin, "b", 2)
    set_priority(admin, "b", 2)
    expect add_parcel(admin, 1, "b").int_at("priority") == 2
    expect line_of(hand_over(admin, 1, "b"), "rice")
      == Line { ration: 24_000, due: 12_000, packages: 12, short: 12_000 }
    for id in ["b-0", "b-1"] { expect shortfalls(admin, id) == rice_short(6000) }

    add_family(admin, "c", 1)
    set_priority(admin, "c", 3)
    expect conflict(add_parcel(admin, 1, "c")) == "nothing_to_distribute"
    expect_to_keep_days(admin, "c")
  })
}

test "someone who returns after the opening brings their carry to a late parcel" {
  with_server(() => {
    admin = set_up_rice(1000, 100)
    add_family(admin, "a", 4)
    add_family(admin, "b", 1, arrived: -10)
    expect line_of(collect(admin, open_through(admin, day(-5)), ["b"])["b"], "rice")
      == Line { ration: 2400, due: 2400, packages: 2, carried_on: 400 }
    depart(admin, "b-0", -5)
    _ = open_through(admin, day(29))

    come_back(admin, "b-0", "b", -1)
    expect add_parcel(admin, 2, "b").status() == 201
    given = hand_over(admin, 2, "b")
    expect given.json_at("covered.0.dates") == dates_of([(-1, 29)])
    expect line_of(given, "rice")
      == Line { ration: 12_400, due: 12_400, carried_in: 400, packages: 13, carried_on: -200 }
  })
}

test "a late parcel's refusals come in order and save nothing, and only a manager adds one" {
  with_server(() => {
    admin = set_up_open(100)
    list = admin.get("/distributions/1/picking-list").body
    add_family(admin, "b", 1)
    add_household(admin, "e", 1)
    add_family(admin, "gone", 1, arrived: -10)
    depart(admin, "gone-0", -1)

    for role in ["registrar", "distributor"] {
      expect add_parcel(hire(admin, role, role), 1, "b").status() == 403
    }

    expect add_parcel(anonymous(), 1, "b").status() == 401
    for id in ["b", "nobody"] { expect add_parcel(admin, 9, id).status() == 404 }
    unknown = add_parcel(admin, 1, "nobody")
    expect unknown.status() == 400 and unknown.text_at("error") == "no_such_household"
    for id in ["e", "gone"] {
      expect conflict(add_parcel(admin, 1, id)) == "nothing_to_distribute"
    }

    expect conflict(add_parcel(admin, 1, "a")) == "already_has_parcel"
    expect admin.get("/distributions/1/picking-list").body == list
    expect stock_of(admin) == Stock { in_stock: 100, reserved: 48 }

    _ = hand_over(admin, 1, "a")
    expect conflict(add_parcel(admin, 1, "a")) == "already_has_parcel"
    close(admin, 1)
    for id in ["a", "b"] { expect conflict(add_parcel(admin, 1, id)) == "closed" }
    expect add_parcel(admin, 1, "nobody").body == unknown.body
  })
}

test "someone who moves to a late household isn't given their days twice, and loses none" {
  order = each("", "a", "b", "a b", "b a").words().map(id => copy id)
  with_server(() => {
    admin = set_up_open(100)
    add_family(admin, "b", 1)
    add_household(admin, "e", 1)
    _ = move(admin, ["a-0"], "e")
    expect conflict(add_parcel(admin, 1, "e")) == "nothing_to_distribute"
    _ = move(admin, ["a-0"], "b")
    expect add_parcel(admin, 1, "b").int_at("items.0.packages") == 12

    // The same goes for someone who moves out of a late parcel.
    _ = move(admin, ["b-0"], "e")
    expect conflict(add_parcel(admin, 1, "e")) == "nothing_to_distribute"

    _ = collect(admin, admin.get("/distributions/1"), order)
    for (now_in, picked_in) in [("b", "a"), ("e", "b")] {
      expect admin.get("/households/{now_in}?through={day(29)}").json_at("ration_grams")
        == if order.has(picked_in) { `{}` } else { `{"rice":12000}` }
    }
  })
}

test "days that follow those of a waiting parcel can be added once it's handed over" {
  with_server(() => {
    admin = set_up_rice(1000, 100)
    add_family(admin, "a", 2, arrived: -10)
    depart(admin, "a-0", -6)
    _ = open_through(admin, day(29))
    add_household(admin, "b", 1)
    come_back(admin, "a-0", "b", 0)
    expect conflict(add_parcel(admin, 1, "b")) == "nothing_to_distribute"

    expect hand_over(admin, 1, "a").json_at("covered.0.dates") == dates_of([(-10, -6)])
    expect add_parcel(admin, 1, "b").status() == 201
    expect hand_over(admin, 1, "b").json_at("covered.0.dates") == dates_of([(0, 29)])
  })
}

test "carry that a waiting parcel took over from someone who left isn't counted again" {
  (has_returned, order) = (each(false, true), each("a b", "b a").words().map(id => copy id))
  with_server(() => {
    admin = set_up_rice(1000, 100)
    add_family(admin, "a", 2, arrived: -10)
    expect line_of(collect(admin, open_through(admin, day(-8)), ["a"])["a"], "rice")
      == Line { ration: 2400, due: 2400, packages: 2, carried_on: 400 }
    depart(admin, "a-0", -8)
    opened = open_through(admin, day(29))

    add_family(admin, "b", 1)
    if has_returned { come_back(admin, "a-0", "b", 0) } else { _ = move(admin, ["a-0"], "b") }
    expect add_parcel(admin, 2, "b").status() == 201
    _ = collect(admin, opened, order)
    expect line_of(admin.get("/distributions/2/receipts/a"), "rice")
      == Line { ration: 14_800, due: 14_800, carried_in: 400, packages: 15, carried_on: 200 }
    expect line_of(admin.get("/distributions/2/receipts/b"), "rice")
      == Line { ration: 12_000, due: 12_000, packages: 12 }
    expect admin.get("/people/a-0").text_at("covered_through") == day(-8)
  })
}

test "someone whom two parcels of one distribution leave short is topped up for both" {
  with_server(() => {
    admin = set_up_rice(1000, 9)
    add_family(admin, "a", 2, arrived: -10)
    depart(admin, "a-0", -6)
    opened = open_through(admin, day(29))
    _ = hand_over(admin, 1, "a")
    expect shortfalls(admin, "a-0") == rice_short(1000)

    add_household(admin, "b", 1)
    come_back(admin, "a-0", "b", 0)
    _ = adjust_stock(admin, "rice", 6)
    expect add_parcel(admin, 1, "b").status() == 201
    expect short_of_rice(collect(admin, opened, ["b"])) == [6000]
    expect shortfalls(admin, "a-0") == rice_short(7000)
      and short_total(admin, 1) == `{"rice":15000}`

    _ = adjust_stock(admin, "rice", 100)
    given = collect(admin, top_up(admin, 1), ["a", "b"])
    expect packages_of_rice(given) == [8, 7] and short_total(admin, 1) == `{}`
    expect given["b"].json_at("topped_up.0.dates") == dates_of([(-10, -6), (0, 29)])
  })
}

test "a late household takes its group's cut though more food has come, and is topped up with it" {
  with_server(() => {
    admin = set_up_open(24)
    _ = adjust_stock(admin, "rice", 100)
    add_family(admin, "b", 2)
    expect add_parcel(admin, 1, "b").status() == 201
    given = collect(admin, admin.get("/distributions/1"), ["a", "b"])
    expect line_of(given["b"], "rice")
      == Line { ration: 24_000, due: 12_000, packages: 12, short: 12_000 }
    expect short_of_rice(given) == [24_000, 12_000]
    expect packages_of_rice(collect(admin, top_up(admin, 1), ["a", "b"])) == [24, 12]
  })
}

test "a late household isn't cut deeper than its group, but a new substitute can fill its share" {
  with_server(() => {
    admin = set_up_open(59)
    add_family(admin, "b", 2)
    expect conflict(add_parcel(admin, 1, "b")) == "uneven_cut"
    expect_to_keep_days(admin, "b")

    let_maize_replace_rice(admin, 40)
    expect add_parcel(admin, 1, "b").status() == 201
    expect admin.get("/distributions/1/picking-list").json_at("total_packages")
      == `{"maize":33,"rice":59}`
    expect stock_of(admin) == Stock { in_stock: 40, reserved: 33 }
    close(admin, 1)
    expect stock_of(admin) == Stock { in_stock: 40, reserved: 0 }
  })
}

test "the first of a deferred group to be added sets the cut for the next" {
  with_server(() => {
    admin = set_up_rice(1000, 12)
    for id in ["a", "b", "c"] { add_family(admin, id, 1) }
    for id in ["b", "c"] { set_priority(admin, id, 2) }
    opened = open_through(admin, day(29))
    expect totals(opened) == Totals { parcels: 1, deferred: 2, rice: 12 }

    for (id, packages) in [("b", 9), ("c", 100)] {
      _ = adjust_stock(admin, "rice", packages)
      expect add_parcel(admin, 1, id).status() == 201
    }

    expect totals(admin.get("/distributions/1")) == Totals { parcels: 3, deferred: 2, rice: 30 }
    expect short_of_rice(collect(admin, opened, ["a", "b", "c"])) == [0, 3000, 3000]
  })
}

test "managers who add parcels at once give a household one, and promise no package twice" {
  set_time_limit(120s)
  with_server(() => {
    admin = set_up_open(84)
    for id in ["b", "c"] { add_family(admin, id, 3) }
    statuses = simulate(only: [], () => tasks.map_index(3, i => {
      add_parcel(admin, 1, ["b", "b", "c"][i]).status()
    }))

    expect statuses.sorted() == [201, 409, 409]
    expect totals(admin.get("/distributions/1")) == Totals { parcels: 2, deferred: 0, rice: 84 }
    expect stock_of(admin) == Stock { in_stock: 84, reserved: 84 }
  })
}

test "a parcel that is added during a move, a removal and a hand-over feeds nobody twice" {
  set_time_limit(120s)
  with_server(() => {
    admin = set_up_open(100)
    add_family(admin, "b", 2)
    (added, removed, _, _) = simulate(
      only: [],
      () => tasks.all(
        () => add_parcel(admin, 1, "b").status(),
        () => admin.delete("/people/b-0").status(),
        () => move(admin, ["a-0"], "b"),
        () => hand_over(admin, 1, "a"),
      ),
    )

    expect added == 201 and hand_over(admin, 1, "b").status() == 201
    expect stock_of(admin) == Stock { in_stock: if removed == 204 { 40 } else { 28 }, reserved: 0 }
  })
}

test "whatever fails, a retry of a late parcel reserves nothing twice" {
  set_time_limit(120s)
  with_server(() => {
    admin = set_up_open(100)
    add_family(admin, "b", 3)
    retrying = admin.with_header("idempotency-key", "late")
    _ = simulate(() => add_parcel(retrying, 1, "b"))

    expect add_parcel(retrying, 1, "b").status() == 201
    expect totals(admin.get("/distributions/1")) == Totals { parcels: 2, deferred: 0, rice: 84 }
    expect stock_of(admin) == Stock { in_stock: 100, reserved: 84 }
  })
}

// Salt is a sixth short for the four people of "a". Returns the receipt of "b", which came late.
fn add_family_when_salt_is_short(admin: TestClient) -> Reply {
  add_to_ration(admin, "salt", 5, package_grams: 100, packages: 5)
  add_family(admin, "a", 4)
  opened = open_through(admin, day(29))
  add_family(admin, "b", 3)
  expect add_parcel(admin, 1, "b").status() == 201
  collect(admin, opened)["b"]
}

test "a late family is fed though the salt has gone, and its share of that is carried forward" {
  with_server(() => {
    admin = set_up_rice(1000, 500)
    given = add_family_when_salt_is_short(admin)
    expect line_of(given, "rice") == Line { ration: 36_000, due: 36_000, packages: 36 }
    expect line_of(given, "salt")
      == Line { ration: 450, due: 375, packages: 0, carried_on: 375, short: 75 }

    _ = adjust_stock(admin, "salt", 50)
    next = collect(admin, open_through(admin, day(59)))
    expect line_of(next["b"], "salt")
      == Line { ration: 450, due: 450, carried_in: 375, packages: 8, carried_on: 25 }
  })
}

test "what a late family lacked takes no package from an earlier group" {
  with_server(() => {
    admin = set_up_rice(1000, 500)
    _ = add_family_when_salt_is_short(admin)
    set_priority(admin, "b", 2)
    _ = adjust_stock(admin, "salt", 6)
    next = collect(admin, open_through(admin, day(59)))
    expect line_of(next["a"], "salt") == Line { ration: 600, due: 600, packages: 6 }
    expect line_of(next["b"], "rice") == Line { ration: 36_000, due: 36_000, packages: 36 }
    expect line_of(next["b"], "salt")
      == Line { ration: 450, due: 0, carried_in: 375, packages: 0, carried_on: 375, short: 450 }
  })
}

test "a late family is fed though its group is due oil from an advance alone" {
  with_server(() => {
    admin = set_up_rice(1000, 500)
    add_to_ration(admin, "oil", 30, package_grams: 900, packages: 2)
    add_family(admin, "a", 4, arrived: -13)
    _ = collect(admin, open_through(admin, day(-1)))
    _ = open_through(admin, day(29))

    add_family(admin, "b", 3)
    expect add_parcel(admin, 2, "b").status() == 201
    given = hand_over(admin, 2, "b")
    expect line_of(given, "rice") == Line { ration: 36_000, due: 36_000, packages: 36 }
    expect line_of(given, "oil")
      == Line { ration: 2700, due: 180, packages: 0, carried_on: 180, short: 2520 }
  })
}

test "a late household may lack up to half of what it's due" {
  (rice, people, arrived, expected) = each(
    (66, 3, 0, Line { ration: 36_000, due: 36_000, packages: 18, carried_on: 18_000 }),
    (60, 1, -1, Line { ration: 12_400, due: 12_400, packages: 12, carried_on: 400 }),
  )

  with_server(() => {
    admin = set_up_open(rice)
    add_family(admin, "b", people, arrived)
    expect add_parcel(admin, 1, "b").status() == 201
    expect line_of(hand_over(admin, 1, "b"), "rice") == expected
    expect shortfalls(admin, "b-0") == "[]"
  })
}

test "a late household that would lack over half is refused, and told of which foods" {
  (rice, salt, code, named) = each(
    (65, 0, "uneven_cut", "rice"),
    (48, 99, "uneven_cut", "rice"),
    (65, 6, "uneven_cut", "rice salt"),
    (48, 0, "nothing_to_distribute", ""),
  )

  with_server(() => {
    admin = set_up_rice(1000, rice)
    if salt > 0 {
      add_to_ration(admin, "salt", 5, package_grams: 100, packages: salt)
    }

    add_family(admin, "a", 4)
    _ = open_through(admin, day(29))
    add_family(admin, "b", 3)

    refused = add_parcel(admin, 1, "b")
    expect conflict(refused) == code
    expect ["rice", "salt"].filter(food => refused.text_at("message").contains(food)).join(" ")
      == named
    expect_to_keep_days(admin, "b")
    expect stock_of(admin) == Stock { in_stock: rice, reserved: 48 }
  })
}

test "a refusal names every lacking food, however many there are" {
  with_server(() => {
    admin = set_up_rice(1000, 500)
    ids = List.filled_by(150, i => i.zero_pad(40))
    for id in ids { add_food(admin, id, 12_000, 1) }
    set_rations(admin, ids.map(id => (id[..], 400)) + [("rice", 400)])
    add_family(admin, "a", 1)
    _ = open_through(admin, day(29))

    add_family(admin, "b", 1)
    expect add_parcel(admin, 1, "b").text_at("message")
      == "over half of its share is lacking, with too little free of {ids.join(", ")}"
  })
}

type Packs = Int where 0 <= it <= 8
type FamilySize = Int where 1 <= it <= 4

test "whatever is left of its lesser foods, a late family gets its rice and loses no gram" (
  oil: Packs,
  salt: Packs,
  people: FamilySize,
) {
  set_time_limit(120s)
  with_server(() => {
    admin = set_up_rice(1000, 500)
    add_food(admin, "oil", 900, oil)
    add_food(admin, "salt", 100, salt)
    set_rations(admin, [("rice", 400), ("oil", 30), ("salt", 5)])
    add_family(admin, "a", 4)
    opened = open_through(admin, day(29))
    add_family(admin, "b", people)
    expect add_parcel(admin, 1, "b").status() == 201

    given = collect(admin, opened)
    for (food, size) in [("oil", 900), ("rice", 1000), ("salt", 100)] {
      Line { ration, packages, short, .. } = line_of(given["b"], food)
      expect short == (line_of(given["a"], food).short * people).ceil_div(4)
      carried = List.filled_by(people, i => carry_of(admin, "b-{i}", food)).sum()
      expect packages * size + carried == ration - short
      if food == "rice" { expect packages == 12 * people }
    }
  })
}

// Tests use a faster password hash, so the saved admin can't log in. The admin "next" can.
fn with_saved_data(saved: [(Str, [u8])], scene: fn()) {
  paths = saved.map(((name, _)) => "data/{name}")
  files = List.filled_by(paths.size, i => (paths[i][..], saved[i].1))
  scenarios.run(
    main,
    settings: ["ADMIN_NAME=next", "ADMIN_PASSWORD=next password"],
    files: files,
    scene,
  )
}

// The last build without shortfalls saved this. It opened the distribution of `set_up_half_rations`
// on 2027-01-08, and handed over only to "a".
const earlier_data = embed "../test/before-shortfalls/"

test "parcels that were picked before shortfalls were kept leave none, and keep their receipts" {
  with_saved_data(earlier_data, () => {
    admin = log_in("next")
    dates = `"days":30,"dates":[{"first":"2027-01-08","last":"2027-02-06"}]`
    expect admin.get("/distributions/1/receipts/a").body
      == [
        `{"distribution":1,"household":"a","handed_over_at":"2027-01-08T07:18:52.302Z",`,
        `"handed_over_by":"m066489c49e45e030002ac1b2f2fafceb",`,
        `"covered":[{"person":"a-0",DATES},{"person":"a-1",DATES},{"person":"a-2",DATES}],`,
        `"foods":[{"food":"rice","ration_grams":36000,"due_grams":18000,"carried_in_grams":0,`,
        `"packages":18,"package_grams":1000,"carried_forward_grams":0}]}`,
      ].join("").replace("DATES", dates)
    expect admin.get("/distributions/1/receipts/a/print").body == """
      Receipt for household a
      Distribution 1, handed over on 2027-01-08

      Person  From        Through
      a-0     2027-01-08  2027-02-06
      a-1     2027-01-08  2027-02-06
      a-2     2027-01-08  2027-02-06

      Food   Ration      Due  Carried in     Received  Carried on
      rice  36000 g  18000 g         0 g  18 x 1000 g         0 g

      "Due" is what the stock allowed. Grams that are carried on are added to
      your next parcel, or taken from it if they have a minus sign.

      """

    given = hand_over(admin, 1, "b")
    expect given.int_at("foods.0.packages") == 6 and not given.contains("short_grams")
    people = ["a-0", "a-1", "a-2", "b-0"]
    for id in people { expect shortfalls(admin, id) == "[]" }
    close(admin, 1)

    _ = adjust_stock(admin, "rice", 24)
    expect conflict(top_up(admin, 1)) == "nothing_to_distribute"
    _ = collect(admin, open_through(admin, "2027-03-08"), ["a", "b"])
    for id in people {
      expect shortfalls(admin, id) == `[{"distribution":2,"grams":{"rice":6000}}]`
    }
  })
}

test "a distribution from before top-ups takes no late parcel, since its rations weren't kept" {
  with_saved_data(earlier_data, () => {
    admin = log_in("next")
    add_family(admin, "c", 1, arrived: -52)
    _ = adjust_stock(admin, "rice", 100)
    expect conflict(add_parcel(admin, 1, "b")) == "already_has_parcel"
    expect conflict(add_parcel(admin, 1, "c")) == "rations_not_kept"
  })
}

// The last build without late parcels saved this. It opened the distribution of `set_up_open(100)`
// on 2027-01-08, which is day -52 here, and handed over to "a".
const data_before_late_parcels = embed "../test/before-late-parcels/"

test "a late parcel can join a distribution that the previous build opened" {
  with_saved_data(data_before_late_parcels, () => {
    admin = log_in("next")
    add_family(admin, "b", 3, arrived: -52)
    expect add_parcel(admin, 1, "b").status() == 201
    expect line_of(hand_over(admin, 1, "b"), "rice")
      == Line { ration: 36_000, due: 36_000, packages: 36 }

    dates = `"days":30,"dates":[{"first":"2027-01-08","last":"2027-02-06"}]`
    expect admin.get("/distributions/1/receipts/a").body
      == [
        `{"distribution":1,"household":"a","handed_over_at":"2027-01-08T10:03:18.748Z",`,
        `"handed_over_by":"m06648c109485c03fdbb799c984e73529",`,
        `"covered":[{"person":"a-0",DATES},{"person":"a-1",DATES},{"person":"a-2",DATES},`,
        `{"person":"a-3",DATES}],`,
        `"foods":[{"food":"rice","ration_grams":48000,"due_grams":48000,"carried_in_grams":0,`,
        `"packages":48,"package_grams":1000,"carried_forward_grams":0,"short_grams":0}]}`,
      ].join("").replace("DATES", dates)
  })
}

// The client still has the token that it was given.
fn hire_and_remove(admin: TestClient, name: Str, role: Str) -> TestClient {
  id = add_account(admin, name, role)
  former = log_in(name)
  expect admin.delete("/staff/{id}").status() == 204
  former
}

// Hires one person for each job, and sends each route a request that works. The next two tests
// find the routes by themselves.
fn set_up_team(name: Str) -> Customer {
  admin = log_in("admin")
  registrar = hire(admin, "{name}-registrar", "registrar")
  manager = hire(admin, "{name}-manager", "manager")
  distributor = hire(admin, "{name}-distributor", "distributor")
  leaver = hire_and_remove(admin, "{name}-leaver", "manager")
  former_admin = hire_and_remove(admin, "{name}-former", "admin")

  var number = ""
  for (client, method, path, body) in [
    (registrar, "POST", "/households", `{"id":"h-NAME","priority":1}`),
    (registrar, "POST", "/households", `{"id":"g-NAME","priority":2}`),
    (
      registrar,
      "POST",
      "/arrivals",
      `{"household":"h-NAME","on":"2027-02-20","people":[{"id":"p-NAME","born":"1990-05-01"},{"id":"q-NAME","born":"2020-05-01"}]}`,
    ),
    (registrar, "POST", "/births", `{"id":"b-NAME","household":"h-NAME","born":"2027-02-25"}`),
    (registrar, "POST", "/departures", `{"people":["p-NAME","q-NAME"],"last_day":"2027-02-22"}`),
    (
      registrar,
      "POST",
      "/returns",
      `{"people":["p-NAME","q-NAME"],"household":"h-NAME","on":"2027-02-27"}`,
    ),
    (registrar, "POST", "/moves", `{"people":["q-NAME"],"to":"g-NAME"}`),
    (registrar, "POST", "/births", `{"id":"c-NAME","household":"h-NAME","born":"2027-02-25"}`),
    (registrar, "PATCH", "/people/c-NAME", `{"born":"2027-02-24"}`),
    (registrar, "DELETE", "/people/c-NAME", ""),
    (manager, "PUT", "/foods/maize-NAME", `{"package_grams":500}`),
    (
      manager,
      "PUT",
      "/foods/rice-NAME",
      `{"package_grams":1000,"substitutes":[{"food":"maize-NAME","grams_per_kg":1100}]}`,
    ),
    (manager, "POST", "/foods/maize-NAME/stock", `{"packages":6}`),
    (manager, "POST", "/foods/rice-NAME/stock", `{"packages":8}`),
    (
      manager,
      "PUT",
      "/rations/2027-02-01",
      `{"bands":[{"from_months":0,"grams":{"rice-NAME":400,"maize-NAME":100}}]}`,
    ),
    (
      manager,
      "PUT",
      "/rations/2027-03-02",
      `{"bands":[{"from_months":0,"grams":{"rice-NAME":300}}]}`,
    ),
    (manager, "PUT", "/rations/2027-03-03", `{"bands":[{"from_months":0,"grams":{}}]}`),
    (manager, "DELETE", "/rations/2027-03-03", ""),
    (manager, "GET", "/distributions/preview?through=2027-03-02", ""),
    (manager, "POST", "/distributions", `{"through":"2027-03-02"}`),
    (registrar, "POST", "/households", `{"id":"late-NAME","priority":3}`),
    (registrar, "POST", "/births", `{"id":"d-NAME","household":"late-NAME","born":"2027-02-28"}`),
    (manager, "POST", "/foods/rice-NAME/stock", `{"packages":1}`),
    (manager, "POST", "/distributions/NUMBER/parcels", `{"household":"late-NAME"}`),
    (distributor, "GET", "/distributions/NUMBER/picking-list", ""),
    (distributor, "POST", "/distributions/NUMBER/hand-overs", `{"household":"h-NAME"}`),
    (distributor, "GET", "/distributions/NUMBER/receipts/h-NAME", ""),
    (distributor, "GET", "/distributions/NUMBER/receipts/h-NAME/print", ""),
    (manager, "POST", "/distributions/NUMBER/close", ""),
    (distributor, "GET", "/people/p-NAME", ""),
    (manager, "POST", "/distributions", `{"through":"2027-03-31"}`),
    (distributor, "POST", "/distributions/NUMBER/hand-overs", `{"household":"h-NAME"}`),
    (manager, "POST", "/distributions/NUMBER/close", ""),
    (manager, "POST", "/foods/rice-NAME/stock", `{"packages":3}`),
    (manager, "GET", "/distributions/preview?top_up_of=NUMBER", ""),
    (manager, "POST", "/distributions", `{"top_up_of":NUMBER}`),
    (distributor, "POST", "/distributions/NUMBER/hand-overs", `{"household":"h-NAME"}`),
    (manager, "POST", "/distributions/NUMBER/close", ""),
  ] {
    filled_path = path.replace("NAME", name).replace("NUMBER", number)
    reply = client.call(method, filled_path, body.replace("NAME", name).replace("NUMBER", number))
    expect reply.status() < 300
    if path == "/distributions" { number = "{reply.int_at("number")}" }
  }

  change = json.object().put("old_password", "{name}-spare password")
  _ = hire(admin, "{name}-spare", "distributor")
    .post("/password", change.put("new_password", "{name}-spare password").finish())

  own_account = "/login /logout /password"
  registering = "/households/* /people/* /arrivals /births /moves /departures /returns"
  planning = "/distributions /distributions/:number/parcels /distributions/:number/close"
  Customer {
    people: [admin, registrar, manager, distributor],
    refused: [
      (registrar, "/staff/*"),
      (manager, "/staff/*"),
      (distributor, "/staff/*"),
      (registrar, "POST PUT PATCH DELETE /* except {own_account} {registering}"),
      (manager, "POST PUT PATCH DELETE /* except {own_account} /foods/* /rations/* {planning}"),
      (
        distributor,
        "POST PUT PATCH DELETE /* except {own_account} /distributions/:number/hand-overs",
      ),
      (leaver, "/* except /login"),
      (former_admin, "/* except /login"),
    ],
  }
}

test "staff can do only their own job, and strangers can see nothing" {
  set_time_limit(5m)
  access_test.run(with_server, set_up_team, [:shared("/*")])
}

test "no reply to a stranger or to former staff depends on who is registered or fed" {
  set_time_limit(5m)
  two_worlds.run(with_server, worlds => {
    admin = set_up_camp(20)
    id = add_account(admin, "lee", "manager")
    former = log_in("lee")
    expect admin.delete("/staff/{id}").status() == 204
    _ = worlds.secretly(owner: admin, outsiders: [anonymous(), former], () => {
      add_household(admin, "h-3", 1)
      expect arrive(admin, "h-3", "2027-03-01", [("dee", "1985-01-01")]).status() == 201
      expect open_through(admin, "2027-03-05").status() == 201
      hand_over(admin, 1, "h-3")
    })

    for outsider in [anonymous(), former] {
      back = `{"people":["dee"],"household":"h-3","on":"2027-03-02"}`
      expect outsider.post("/returns", back).status() == 401
      expect outsider.post("/moves", `{"people":["dee"],"to":"h-3"}`).status() == 401
      expect outsider.delete("/rations/2027-03-01").status() == 401
    }
  })
}

test "no sequence of requests breaks a rule or panics" (seed: request_search.Seed) {
  set_time_limit(5m)
  request_search.run(with_server, seed, set_up_team)
}

// Shortfalls, and the top-ups that make them up.
import tasks
import server/scenarios { kill, Reply, start, TestClient }
import ../main { with_server }
import ./camps { set_up_rice }
import ./replies {
  conflict, Line, line_of, packages_of_rice, rice_short, short_of_rice, short_total, shortfalls,
  Stock, stock_of, Totals, totals,
}
import ./requests {
  add_family, add_food, add_household, adjust_stock, arrive, close, collect, day, depart, hand_over,
  hire, let_maize_replace_rice, move, open_through, set_priority, set_rations, top_up,
}

with scenarios

test "salt covers a family's month, and the rice comes late" {
  with_server(() => {
    admin = set_up_rice(1000, 60)
    add_food(admin, "salt", 250, 99)
    set_rations(admin, [("rice", 400), ("salt", 5)])
    for id in ["a", "b"] { add_family(admin, id, 5) }
    set_priority(admin, "b", 2)

    first = collect(admin, open_through(admin, day(29)), ["a", "b"])
    expect line_of(first["b"], "rice")
      == Line { ration: 60_000, due: 0, packages: 0, short: 60_000 }
    expect first["b"].int_at("foods.1.packages") == 3
    expect [0, 1].map(i => first["b"].int_at("foods.{i}.short_grams")) == [60_000, 0]
    expect shortfalls(admin, "b-0") == rice_short(12_000) and shortfalls(admin, "a-0") == "[]"
    expect short_total(admin, 1) == `{"rice":60000}`

    _ = adjust_stock(admin, "rice", 200)
    preview = admin.get("/distributions/preview?top_up_of=1")
    expect admin.get("/foods").int_at("foods.0.reserved") == 0
    opened = top_up(admin, 1)
    expect opened.json_at("plan") == preview.body
    expect totals(opened) == Totals { parcels: 1, deferred: 0, rice: 60 }
    expect opened.int_at("number") == 2 and opened.int_at("top_up_of") == 1
    expect opened.text_at("through") == day(29)
    expect admin.get("/foods").int_at("foods.0.reserved") == 60

    given = collect(admin, opened, ["b"])["b"]
    expect given.int_at("top_up_of") == 1 and given.json_at("covered") == "[]"
    expect given.json_at("topped_up") == first["b"].json_at("covered")
    expect given.int_at("foods.size") == 1
    expect line_of(given, "rice") == Line { ration: 60_000, due: 60_000, packages: 60 }
    expect admin.get("/households/b/receipts").json_at("receipts.0") == given.body
    expect admin.get("/distributions/2/receipts/b/print").body == """
      Receipt for household b
      Distribution 2, handed over on 2027-03-01
      Top-up of distribution 1

      Person  From        Through
      b-0     2027-03-01  2027-03-30
      b-1     2027-03-01  2027-03-30
      b-2     2027-03-01  2027-03-30
      b-3     2027-03-01  2027-03-30
      b-4     2027-03-01  2027-03-30

      Food   Ration      Due  Carried in     Received  Carried on  Short
      rice  60000 g  60000 g         0 g  60 x 1000 g         0 g    0 g

      "Due" is what the stock allowed. Grams that are carried on are added to
      your next parcel, or taken from it if they have a minus sign.

      """

    expect short_total(admin, 1) == `{}`
    for id in ["a", "b"] {
      expect admin.get("/distributions/1/receipts/{id}").body == first[id].body
    }

    expect not first["b"].contains("top_up_of") and not first["b"].contains("topped_up")
    expect top_up(admin, 1).text_at("error") == "nothing_to_distribute"
    for _, next in collect(admin, open_through(admin, day(59)), ["a", "b"]) {
      expect next.int_at("foods.0.packages") == 60
      expect next.json_at("covered.0.dates") == `[{"first":"2027-03-31","last":"2027-04-29"}]`
    }
  })
}

test "a shortfall is split by the rations that were picked, and follows each person" {
  changes_rations = each(false, true)
  with_server(() => {
    admin = set_up_rice(1000, 20)
    set_rations(admin, [("rice", 400)], under_five: [("rice", 250)])
    add_family(admin, "a", 2)
    add_household(admin, "b", 1)
    expect arrive(admin, "a", day(0), [("a-2", day(-731))]).status() == 201

    opened = open_through(admin, day(29))
    expect admin.patch("/people/a-2", `{"born":"1990-01-01"}`).status() == 200
    if changes_rations {
      set_rations(admin, [("rice", 400)], under_five: [("rice", 9)])
    }

    first = collect(admin, opened, ["a"])["a"]
    expect line_of(first, "rice")
      == Line { ration: 31_500, due: 20_000, packages: 20, short: 11_500 }
    _ = move(admin, ["a-1", "a-2"], "b")
    for i, grams in [4381, 4381, 2738] { expect shortfalls(admin, "a-{i}") == rice_short(grams) }

    expect arrive(admin, "a", day(0), [("a-3", "1990-01-01")]).status() == 201
    _ = adjust_stock(admin, "rice", 100)
    given = collect(admin, top_up(admin, 1), ["a", "b"])
    expect line_of(given["a"], "rice")
      == Line { ration: 4381, due: 4381, packages: 4, carried_on: 381 }
    expect given["a"].int_at("topped_up.size") == 1
    expect line_of(given["b"], "rice")
      == Line { ration: 7119, due: 7119, packages: 7, carried_on: 119 }
    for i, grams in [381, 60, 59] {
      expect admin.get("/people/a-{i}").int_at("carry_grams.rice") == grams
    }

    newcomer = admin.get("/people/a-3")
    expect newcomer.json_at("carry_grams") == `{}` and not newcomer.contains("covered_through")
  })
}

test "a substitute counts against a shortfall for the grams that it replaces" {
  with_server(() => {
    admin = set_up_rice(1000, 3)
    let_maize_replace_rice(admin, 10)
    add_family(admin, "a", 1)

    first = collect(admin, open_through(admin, day(29)), ["a"])["a"]
    expect [0, 1].map(i => first.int_at("foods.{i}.packages")) == [10, 3]
    expect [0, 1].map(i => first.int_at("foods.{i}.short_grams")) == [0, 5000]
    expect shortfalls(admin, "a-0") == rice_short(5000)

    _ = adjust_stock(admin, "maize", 20)
    given = collect(admin, top_up(admin, 1), ["a"])["a"]
    expect line_of(given, "maize") == Line { ration: 0, due: 6250, packages: 13, carried_on: -250 }
    expect line_of(given, "rice") == Line { ration: 5000, due: 0, packages: 0 }
    _ = adjust_stock(admin, "rice", 9)
    expect top_up(admin, 1).text_at("error") == "nothing_to_distribute"
  })
}

// Distribution 1 has left each of the three people of "a", and the one of "b", short by half.
fn set_up_half_rations() -> TestClient {
  admin = set_up_rice(1000, 24)
  add_family(admin, "a", 3)
  add_family(admin, "b", 1)
  expect short_of_rice(collect(admin, open_through(admin, day(29)), ["a", "b"])) == [18_000, 6000]
  admin
}

test "two deliveries make up a cut between them, across a restart" {
  with_server(() => {
    admin = set_up_half_rations()
    _ = adjust_stock(admin, "rice", 10)
    given = collect(admin, top_up(admin, 1), ["a", "b"])
    expect line_of(given["a"], "rice")
      == Line { ration: 18_000, due: 7500, packages: 8, carried_on: -500, short: 10_500 }
    expect line_of(given["b"], "rice")
      == Line { ration: 6000, due: 2500, packages: 2, carried_on: 500, short: 3500 }

    kill()
    start([])
    expect short_total(admin, 1) == `{"rice":14000}` and short_total(admin, 2) == `{}`
    _ = adjust_stock(admin, "rice", 100)
    expect packages_of_rice(collect(admin, top_up(admin, 1), ["a", "b"])) == [10, 4]
    for id in ["a-0", "a-1", "a-2", "b-0"] {
      expect shortfalls(admin, id) == "[]"
      expect admin.get("/people/{id}").json_at("carry_grams") == `{}`
    }
  })
}

test "a lapsed parcel changes no shortfall, and a top-up pays only its own distribution's" {
  with_server(() => {
    admin = set_up_rice(1000, 18)
    for id in ["a", "b", "c"] { add_family(admin, id, 1) }
    _ = collect(admin, open_through(admin, day(29)), ["a", "b"])
    expect short_total(admin, 1) == `{"rice":12000}` and shortfalls(admin, "c-0") == "[]"

    set_priority(admin, "a", 2)
    expect adjust_stock(admin, "rice", 2).int_at("in_stock") == 8
    opened = top_up(admin, 1)
    expect totals(opened) == Totals { parcels: 2, deferred: 0, rice: 8 }
    expect packages_of_rice(collect(admin, opened, ["a"])) == [2]
    expect shortfalls(admin, "a-0") == rice_short(4000)
    expect shortfalls(admin, "b-0") == rice_short(6000)

    expect adjust_stock(admin, "rice", 12).int_at("in_stock") == 18
    next_month = open_through(admin, day(59))
    expect totals(next_month) == Totals { parcels: 2, deferred: 1, rice: 18 }
    given = collect(admin, next_month, ["b", "c"])
    expect line_of(given["b"], "rice")
      == Line { ration: 12_000, due: 6000, packages: 6, short: 6000 }
    expect line_of(given["c"], "rice")
      == Line { ration: 24_000, due: 12_000, packages: 12, short: 12_000 }
    expect shortfalls(admin, "b-0")
      == `[{"distribution":1,"grams":{"rice":6000}},{"distribution":3,"grams":{"rice":6000}}]`

    _ = adjust_stock(admin, "rice", 100)
    expect packages_of_rice(collect(admin, top_up(admin, 1), ["a", "b"])) == [4, 6]
    expect hand_over(admin, 4, "c").status() == 404
    expect admin.get("/people/a-0").text_at("covered_through") == day(29)
    expect short_total(admin, 3) == `{"rice":18000}`
  })
}

test "a top-up counts members who have left, and has empty parcels like any distribution" {
  with_server(() => {
    admin = set_up_rice(1000, 66)
    for (id, size) in [("a", 9), ("b", 1), ("c", 1)] { add_family(admin, id, size, arrived: -10) }
    _ = collect(admin, open_through(admin, day(19)), ["a", "b", "c"])
    for id in ["a-0", "c-0"] { depart(admin, id, -1) }

    _ = adjust_stock(admin, "rice", 4)
    given = collect(admin, top_up(admin, 1), ["a", "b"])
    expect line_of(given["a"], "rice")
      == Line { ration: 54_000, due: 3600, packages: 4, carried_on: -400, short: 50_400 }
    expect line_of(given["b"], "rice")
      == Line { ration: 6000, due: 400, packages: 0, carried_on: 400, short: 5600 }
    for id in List.filled_by(9, i => "a-{i}") + ["b-0"] {
      expect shortfalls(admin, id) == rice_short(5600)
    }

    expect hand_over(admin, 2, "c").status() == 404 and shortfalls(admin, "c-0") == rice_short(6000)
  })
}

// Distribution 2 has to be a top-up.
fn expect_wrong_top_ups_refused(admin: TestClient) {
  preview = "/distributions/preview"
  for body in [`{}`, `{"through":"2027-03-30","top_up_of":9}`] {
    expect admin.post("/distributions", body).status() == 400
  }

  for query in ["", "?through=2027-03-30&top_up_of=9"] {
    expect admin.get("{preview}{query}").status() == 400
  }

  for number in [9, 0, -1] {
    expect top_up(admin, number).status() == 404
    expect admin.get("{preview}?top_up_of={number}").status() == 404
  }

  expect conflict(top_up(admin, 2)) == "is_top_up"
  expect conflict(admin.get("{preview}?top_up_of=2")) == "is_top_up"
}

test "a top-up's refusals come in order, and only a manager opens one" {
  with_server(() => {
    admin = set_up_half_rations()
    for packages in [10, 100] {
      _ = adjust_stock(admin, "rice", packages)
      opened = top_up(admin, 1)
      expect conflict(open_through(admin, day(59))) == "already_open"
      _ = collect(admin, opened, ["a", "b"])
    }

    expect_wrong_top_ups_refused(admin)
    expect conflict(top_up(hire(admin, "mo", "manager"), 1)) == "nothing_to_distribute"
    for role in ["registrar", "distributor"] {
      client = hire(admin, role, role)
      expect client.get("/distributions/preview?top_up_of=1").int_at("parcels") == 0
      expect top_up(client, 1).status() == 403
    }

    expect open_through(admin, day(59)).int_at("number") == 4
    expect_wrong_top_ups_refused(admin)
    for number in [1, 4] { expect conflict(top_up(admin, number)) == "already_open" }
  })
}

test "two desks, a registrar and two managers at once make up no gram twice" {
  set_time_limit(120s)
  with_server(() => {
    admin = set_up_half_rations()
    _ = adjust_stock(admin, "rice", 100)
    _ = top_up(admin, 1)
    _ = simulate(only: [], () => tasks.map_index(5, i => match i {
      0 | 1 => { _ = hand_over(admin, 2, "a") }
      2 => { _ = move(admin, ["a-0"], "b") }
      3 => close(admin, 2)
      else => { _ = top_up(admin, 1) }
    }))

    _ = top_up(admin, 1)  // in case the other manager's was refused
    for id in ["a", "b"] { _ = hand_over(admin, 3, id) }
    expect short_total(admin, 1) == `{}`
    expect stock_of(admin) == Stock { in_stock: 76, reserved: 0 }
  })
}

fn top_up_a(client: TestClient) -> Reply {
  _ = top_up(client.with_header("idempotency-key", "open"), 1)
  hand_over(client.with_header("idempotency-key", "desk"), 2, "a")
}

test "whatever fails, a retry of a top-up makes up no gram twice" {
  set_time_limit(120s)
  with_server(() => {
    admin = set_up_half_rations()
    _ = adjust_stock(admin, "rice", 10)
    _ = simulate(() => top_up_a(admin))

    expect line_of(top_up_a(admin), "rice")
      == Line { ration: 18_000, due: 7500, packages: 8, carried_on: -500, short: 10_500 }
    expect shortfalls(admin, "a-0") == rice_short(3500)
      and short_total(admin, 1) == `{"rice":16500}`
    expect stock_of(admin) == Stock { in_stock: 2, reserved: 2 }
  })
}

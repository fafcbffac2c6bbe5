// Departures and returns, and the parcels of those who have left.
import tasks
import server/scenarios { Reply, wait }
import ../main { with_server }
import ./camps { set_up_camp, set_up_open, set_up_rice }
import ./replies {
  conflict, Line, line_of, packages_of_rice, short_of_rice, short_total, Stock, stock_of,
}
import ./requests {
  add_family, add_household, adjust_stock, arrive, close, collect, come_back, day, depart,
  hand_over, move, open_through, send_departure, top_up,
}

with scenarios

fn mixed_at(reply: Reply) -> Text {
  expect conflict(reply) == "mixed_departures"
  reply.text_at("field")
}

test "a family's departure doesn't bring back a member who left earlier" {
  with_server(() => {
    admin = set_up_rice(1000, 500)
    add_family(admin, "a", 3, arrived: -80)
    depart(admin, "a-0", -70)
    expect packages_of_rice(collect(admin, open_through(admin, day(-1)), ["a"])) == [68]

    before = admin.get("/households/a").body
    expect mixed_at(send_departure(admin, ["a-1", "a-0", "a-2"], 5)) == "people[1]"
    expect admin.get("/households/a").body == before

    depart(admin, "a-1", 5)
    expect send_departure(admin, ["a-1", "a-2"], 5).status() == 200
    expect mixed_at(send_departure(admin, ["a-0", "a-1", "a-2"], 6)) == "people[0]"
    expect send_departure(admin, ["a-1", "a-2"], 6).status() == 200
    depart(admin, "a-0", -68)

    given = collect(admin, open_through(admin, day(29)), ["a"])
    expect [0, 1, 2].map(i => given["a"].int_at("covered.{i}.days")) == [2, 7, 7]
    expect packages_of_rice(given) == [7]
  })
}

test "a departure's other refusals come first, and a date that means none is no last day" {
  with_server(() => {
    admin = set_up_rice(1000, 0)
    add_family(admin, "a", 2, arrived: -80)
    add_family(admin, "b", 1)
    depart(admin, "a-0", -70)
    for (id, code) in [("nobody", "no_such_person"), ("b-0", "before_arrival")] {
      refused = send_departure(admin, ["a-0", "a-1", id], -5)
      expect refused.text_at("error") == code and refused.text_at("field") == "people[2]"
    }

    never_leaving = `{"people":["a-1","a-0"],"last_day":"9999-12-31"}`
    expect mixed_at(admin.post("/departures", never_leaving)) == "people[1]"
  })
}

test "of two registrars at once, one's family departure never replaces the other's last day" {
  with_server(() => {
    admin = set_up_rice(1000, 0)
    add_family(admin, "a", 2, arrived: -80)
    _ = simulate(
      only: [],
      () => tasks.all(
        () => depart(admin, "a-0", -70),
        () => send_departure(admin, ["a-0", "a-1"], 5),
      ),
    )

    expect admin.get("/people/a-0").text_at("stays.0.last_day") == day(-70)
  })
}

type NearToday = Int where -2 <= it <= 1
type Member = Int where 0 <= it <= 3
data Leaving { named: [Member; 3], last_day: NearToday }

test "whoever has left, those named together must share a last day, or else nobody's changes" (
  has_returned: [Bool; 4],
  departures: [Leaving; 8],
) {
  set_time_limit(120s)
  with_server(() => {
    admin = set_up_rice(1000, 0)
    add_family(admin, "a", 4, arrived: -60)
    for i in 0..4 {
      if not has_returned[i] { continue }
      depart(admin, "a-{i}", -50 - i)
      come_back(admin, "a-{i}", "a", -40)
    }

    var last_days: List<Int?> = [none, none, none, none]
    for Leaving { named, last_day } in departures {
      before = admin.get("/households/a").body
      reply = send_departure(admin, named.map(i => "a-{i}"), last_day)
      others = named.map(i => last_days[i]).filter(last => last != last_day)
      if others.all(last => last == others[0]) {
        expect reply.status() == 200
        for i in named {
          latest = if has_returned[i] { 1 } else { 0 }
          expect admin.get("/people/a-{i}").text_at("stays.{latest}.last_day") == day(last_day)
          last_days[i] = last_day
        }
      } else {
        earliest = others.filter_map(last => last).min()
        at = named.find_where(i => last_days[i] == earliest) else panic("it's one of theirs")
        expect mixed_at(reply) == "people[{at}]" and admin.get("/households/a").body == before
      }
    }
  })
}

test "someone who leaves and returns while their parcel waits loses no day" {
  with_server(() => {
    admin = set_up_camp(20)
    expect admin.post("/departures", `{"people":["bo"],"last_day":"2027-03-02"}`).status() == 200
    _ = open_through(admin, "2027-03-06")

    wait(72h)
    for id in ["ann", "bo"] { depart(admin, id, -1) }
    back = `{"people":["ann","bo"],"household":"h-1","on":"2027-03-05"}`
    expect admin.post("/returns", back).status() == 200

    given = hand_over(admin, 1, "h-1")
    expect given.int_at("covered.0.days") == 6 and given.int_at("covered.1.days") == 2
    owed = admin.get("/households/h-1?through=2027-03-06")
    expect owed.int_at("uncovered.size") == 1
    expect owed.json_at("uncovered.0.dates")
      == `[{"first":"2027-03-03","last":"2027-03-03"},{"first":"2027-03-05","last":"2027-03-06"}]`
  })
}

test "the carry of someone who has gone passes to their household" {
  with_server(() => {
    admin = set_up_camp(20)
    _ = open_through(admin, "2027-03-05")
    _ = hand_over(admin, 1, "h-1")
    close(admin, 1)
    _ = admin.post("/departures", `{"people":["bo"],"last_day":"2027-03-03"}`)

    _ = open_through(admin, "2027-03-07")
    expect hand_over(admin, 2, "h-1").int_at("foods.0.carried_in_grams") == 400
    expect admin.get("/people/bo").json_at("carry_grams") == "\{}"
    expect admin.get("/people/ann").int_at("carry_grams.rice") == 200
  })
}

test "a household that has left takes no stock, and is still owed its days if it returns" {
  with_server(() => {
    admin = set_up_camp(20)
    _ = admin.post("/departures", `{"people":["ann","bo"],"last_day":"2027-03-02"}`)
    wait(24h)
    expect admin.get("/distributions/preview?through=2027-03-05").int_at("parcels") == 2
    wait(24h)
    expect admin.get("/distributions/preview?through=2027-03-05").int_at("parcels") == 1

    _ = admin.post("/returns", `{"people":["ann"],"household":"h-1","on":"2027-03-04"}`)
    _ = open_through(admin, "2027-03-05")
    given = hand_over(admin, 1, "h-1")
    expect given.int_at("covered.0.days") == 4 and given.int_at("covered.1.days") == 2
  })
}

const four: List<Text> = ["a-0", "a-1", "a-2", "a-3"]

type Sequel = closing | correction | arrival

test "a parcel isn't handed over once everyone has left, and waits until that changes or it lapses" {
  sequel = each(Sequel.all)
  with_server(() => {
    admin = set_up_open(500, arrived: -10)
    expect send_departure(admin, four, -2).status() == 200
    expect conflict(hand_over(admin, 1, "a")) == "all_left"
    expect admin.get("/distributions/1/picking-list").text_at("parcels.0.status") == "waiting"
    expect stock_of(admin) == Stock { in_stock: 500, reserved: 64 }
      and not admin.get("/households/a").contains("covered_through")

    match sequel {
      :closing => {
        close(admin, 1)
        expect admin.get("/distributions/1/picking-list").text_at("parcels.0.status") == "lapsed"
        expect conflict(hand_over(admin, 1, "a")) == "closed"
        expect stock_of(admin) == Stock { in_stock: 500, reserved: 0 }
        return
      }
      :correction => depart(admin, "a-0", 0)
      :arrival => expect arrive(admin, "a", day(0), [("a-4", "1990-01-01")]).status() == 201
    }

    expect hand_over(admin, 1, "a").int_at("foods.0.packages") == 64
    wait(24h)
    expect conflict(hand_over(admin, 1, "a")) == "already_handed_over"
  })
}

test "a parcel is handed over once someone whose carry it took over comes back elsewhere" {
  with_server(() => {
    admin = set_up_rice(1000, 100)
    add_family(admin, "a", 2, arrived: -10)
    add_household(admin, "b", 1)
    expect packages_of_rice(collect(admin, open_through(admin, day(-8)))) == [2]
    depart(admin, "a-0", -8)
    expect open_through(admin, day(29)).int_at("number") == 2
    depart(admin, "a-1", -1)
    expect conflict(hand_over(admin, 2, "a")) == "all_left"

    come_back(admin, "a-0", "b", 0)
    given = hand_over(admin, 2, "a")
    expect given.status() == 201
    expect given.int_at("covered.size") == 1 and given.text_at("covered.0.person") == "a-1"
    expect line_of(given, "rice")
      == Line { ration: 14_800, due: 14_800, carried_in: 400, packages: 15, carried_on: 200 }
  })
}

test "a top-up isn't handed over once everyone on it has left, and their shortfall stays" {
  with_server(() => {
    admin = set_up_rice(1000, 6)
    add_family(admin, "a", 1, arrived: -10)
    expect short_of_rice(collect(admin, open_through(admin, day(19)))) == [6000]
    _ = adjust_stock(admin, "rice", 100)
    expect top_up(admin, 1).status() == 201
    depart(admin, "a-0", -1)
    expect conflict(hand_over(admin, 2, "a")) == "all_left"
    expect short_total(admin, 1) == `{"rice":6000}`

    depart(admin, "a-0", 0)
    given = hand_over(admin, 2, "a")
    expect given.status() == 201
    expect line_of(given, "rice") == Line { ration: 6000, due: 6000, packages: 6 }
    expect short_total(admin, 1) == `{}`
  })
}

test "a hand-over during a departure happens wholly before it, or is refused" {
  with_server(() => {
    admin = set_up_open(500, arrived: -10)
    (given, _) = simulate(
      only: [],
      () => tasks.all(() => hand_over(admin, 1, "a"), () => send_departure(admin, four, -2)),
    )

    if given.status() != 201 { expect conflict(given) == "all_left" }
    expect stock_of(admin)
      == if given.status() == 201 {
        Stock { in_stock: 436, reserved: 0 }
      } else {
        Stock { in_stock: 500, reserved: 64 }
      }
  })
}

test "a parcel is handed over when all its people have moved, and none has left" {
  with_server(() => {
    admin = set_up_open(500, arrived: -10)
    add_household(admin, "b", 1)
    _ = move(admin, four, "b")
    expect hand_over(admin, 1, "a").int_at("foods.0.packages") == 64
  })
}

// Moves between households, and the days, carry and relatives that go along.
import tasks
import server/scenarios { TestClient }
import ../main { with_server }
import ./camps { set_up_camp, set_up_rice }
import ./replies { Line, line_of, Stock, stock_of }
import ./requests {
  add_family, add_food, add_household, adjust_stock, arrive, close, day, depart, hand_over, log_in,
  move, open_through, set_rations,
}

with scenarios

test "a household's uncovered days are its members', and go with them when they move" {
  with_server(() => {
    admin = set_up_camp(0)
    expect admin.get("/households/h-1").int_at("ration_grams.rice") == 600
    expect admin.get("/households/h-1?through=2027-02-28").int_at("uncovered.size") == 0
    expect admin.get("/households/h-1?through=2027-03-05").int_at("ration_grams.rice") == 3400

    _ = move(admin, ["bo"], "h-2")
    expect admin.get("/households/h-1?through=2027-03-05").int_at("ration_grams.rice") == 2000
    reunited = admin.get("/households/h-2?through=2027-03-05")
    expect reunited.int_at("ration_grams.rice") == 3000
    expect reunited.json_at("uncovered.0")
      == `{"person":"bo","days":5,"dates":[{"first":"2027-03-01","last":"2027-03-05"}]}`
    expect reunited.text_at("uncovered.1.dates.0.first") == "2027-03-02"
  })
}

test "someone who moves keeps their covered days, their uncovered days and their carry" {
  with_server(() => {
    admin = set_up_camp(20)
    _ = open_through(admin, "2027-03-05")
    first = hand_over(admin, 1, "h-1")
    expect first.int_at("foods.0.packages") == 3
      and first.int_at("foods.0.carried_forward_grams") == 400
    expect hand_over(admin, 1, "h-1").text_at("error") == "already_handed_over"
    expect stock_of(admin) == Stock { in_stock: 17, reserved: 2 }

    // Cy's household never comes, and then Bo joins it.
    close(admin, 1)
    expect hand_over(admin, 1, "h-2").text_at("error") == "closed"
    expect admin.get("/distributions/1").int_at("handed_over") == 1
    _ = move(admin, ["bo"], "h-2")

    _ = open_through(admin, "2027-03-07")
    second = hand_over(admin, 2, "h-2")
    expect second.json_at("covered.0.dates") == `[{"first":"2027-03-06","last":"2027-03-07"}]`
    expect second.json_at("covered.1.dates") == `[{"first":"2027-03-02","last":"2027-03-07"}]`
    expect second.int_at("foods.0.due_grams") == 3200
      and second.int_at("foods.0.carried_in_grams") == 200
    expect hand_over(admin, 2, "h-1").int_at("foods.0.carried_in_grams") == 200
  })
}

test "someone who moves after the picking is covered by the parcel that was picked for them" {
  with_server(() => {
    admin = set_up_camp(20)
    _ = open_through(admin, "2027-03-05")
    _ = move(admin, ["bo"], "h-2")
    expect hand_over(admin, 1, "h-2").int_at("covered.size") == 1
    expect not admin.get("/people/bo").contains("covered_through")
    expect hand_over(admin, 1, "h-1").text_at("covered.1.person") == "bo"
    expect admin.get("/households/h-2?through=2027-03-05").int_at("uncovered.size") == 0
  })
}

// The household has the same id as its one member.
fn arrive_alone(client: TestClient, id: Str, priority: Int, on: Str) {
  add_household(client, id, priority)
  expect arrive(client, id, on, [(id, "1990-01-01")]).status() == 201
}

test "people who reunite keep their days when nothing is left for their group" {
  neighbors = each(0, 4)
  with_server(() => {
    admin = log_in("admin")
    add_food(admin, "rice", 1000, 10 + 2 * neighbors)
    set_rations(admin, [("rice", 400)], from: -28)
    arrive_alone(admin, "ann", 1, "2027-02-25")

    // Everyone gets 2 kg. That leaves each of the family 400 g short, and each neighbor 400 g up.
    family: List<Text> = ["bo", "cy", "di"]
    others = List.filled_by(neighbors, i => "n-{i}")
    for id in family { arrive_alone(admin, id, 2, "2027-02-24") }
    for id in others { arrive_alone(admin, id, 2, "2027-02-26") }
    _ = open_through(admin, "2027-03-01")
    for id in family + others + ["ann"] {
      expect hand_over(admin, 1, id).int_at("foods.0.packages") == 2
    }

    close(admin, 1)
    for id in family { _ = move(admin, [id], "bo") }

    // Ann's group needs all of the 2 kg that are left.
    _ = open_through(admin, "2027-03-31")
    expect hand_over(admin, 2, "bo").status() == 404
    expect hand_over(admin, 2, "ann").int_at("foods.0.packages") == 2
    close(admin, 2)

    _ = adjust_stock(admin, "rice", 100)
    _ = open_through(admin, "2027-03-31")
    given = hand_over(admin, 3, "bo")
    expect given.int_at("foods.0.due_grams") == 36_000
    expect given.int_at("foods.0.carried_in_grams") == 1200
  })
}

test "a family that moves collects the days and the carry of a member who has left" {
  with_server(() => {
    admin = set_up_rice(25_000, 99)
    add_family(admin, "a", 2, arrived: -60)
    add_household(admin, "b", 1)
    _ = open_through(admin, day(-16))
    expect line_of(hand_over(admin, 1, "a"), "rice")
      == Line { ration: 36_000, due: 36_000, packages: 1, carried_on: 11_000 }
    close(admin, 1)
    depart(admin, "a-0", -6)

    expect move(admin, ["a-1"], "b") == ["a-1", "a-0"]
    for id in ["a-0", "a-1"] {
      person = admin.get("/people/{id}")
      expect person.json_at("moves") == `[{"on":"2027-03-01","from":"a"}]`
      expect person.text_at("household") == "b" and person.int_at("carry_grams.rice") == 5500
    }

    _ = open_through(admin, day(29))
    given = hand_over(admin, 2, "b")
    expect given.text_at("covered.0.person") == "a-0" and given.int_at("covered.0.days") == 10
    expect given.text_at("covered.1.person") == "a-1" and given.int_at("covered.1.days") == 45
    expect line_of(given, "rice")
      == Line { ration: 22_000, due: 22_000, carried_in: 11_000, packages: 1, carried_on: 8000 }
  })
}

test "those who have left go along only with the last who haven't" {
  last_day = each(0, 1)
  with_server(() => {
    admin = set_up_rice(1000, 0)
    add_family(admin, "a", 4, arrived: -60)
    for id in ["b", "c"] { add_household(admin, id, 1) }
    depart(admin, "a-0", -6)
    depart(admin, "a-1", last_day)
    expect move(admin, ["a-2"], "b") == ["a-2"]

    before = admin.get("/households/a").body
    expect move(admin, ["a-3"], "a") == ["a-3"] and admin.get("/households/a").body == before
    if last_day == 1 {
      expect move(admin, ["a-3"], "c") == ["a-3"]
      return
    }

    expect move(admin, ["a-3"], "c") == ["a-3", "a-0", "a-1"]
    expect move(admin, ["a-0"], "a") == ["a-0"]
    expect admin.get("/households/c").int_at("members.size") == 2
  })
}

test "a departure or a return takes nobody along, so a registrar moves them" {
  with_server(() => {
    admin = set_up_rice(1000, 99)
    add_family(admin, "a", 3, arrived: -60)
    add_household(admin, "b", 1)
    expect move(admin, ["a-2"], "b") == ["a-2"]
    for id in ["a-0", "a-1"] { depart(admin, id, -6) }
    back = `{"people":["a-1"],"household":"b","on":"2027-03-01"}`
    expect admin.post("/returns", back).int_at("people.size") == 1
    expect admin.get("/people/a-0").text_at("household") == "a"

    expect move(admin, ["a-0"], "b") == ["a-0"]
    _ = open_through(admin, day(0))
    expect hand_over(admin, 1, "b").int_at("covered.0.days") == 55
  })
}

test "two registrars who each move one of a couple at once strand nobody" {
  with_server(() => {
    admin = set_up_rice(1000, 0)
    add_family(admin, "a", 3, arrived: -60)
    for id in ["b", "c"] { add_household(admin, id, 1) }
    depart(admin, "a-0", -6)
    listed = simulate(
      only: [],
      () => tasks.all(() => move(admin, ["a-1"], "b"), () => move(admin, ["a-2"], "c")),
    )

    match admin.get("/people/a-0").text_at("household") {
      "b" => expect listed.0 == ["a-1", "a-0"] and listed.1 == ["a-2"]
      "c" => expect listed.0 == ["a-1"] and listed.1 == ["a-2", "a-0"]
      else => expect false
    }
  })
}

type NearToday = Int where -2 <= it <= 1
data Relative { is_in_b: Bool, last_day: NearToday?, is_named: Bool }

fn Relative.household(self) -> Text {
  if @is_in_b { "b" } else { "a" }
}

fn Relative.has_left(self) -> Bool { @last_day is some(last) and last <= 0 }

// A household's uncovered days, their rations and its members' carry.
fn owed_to(client: TestClient, household: Str) -> List<Text> {
  shown = client.get("/households/{household}?through={day(29)}")
  [shown.json_at("uncovered"), shown.json_at("ration_grams")]
    + List.filled_by(shown.int_at("members.size"), i => shown.json_at("members.{i}.carry_grams"))
}

test "whoever has left, a family that moves as a whole is owed what it was, and nobody else moves" (
  relatives: [Relative; 5],
  joins_b: Bool,
) {
  set_time_limit(120s)
  with_server(() => {
    admin = set_up_rice(25_000, 99)
    for id in ["a", "b", "empty"] { add_household(admin, id, 1) }
    for i, relative in relatives {
      expect arrive(admin, relative.household(), day(-60), [("p{i}", "1990-01-01")]).status() == 201
    }

    _ = open_through(admin, day(-16))
    for id in Set.of(relatives.map(relative => relative.household())) {
      expect hand_over(admin, 1, id).status() == 201
    }

    close(admin, 1)
    var named = List<Text>()
    for i, relative in reverse relatives {
      if relative.last_day is some(last) { depart(admin, "p{i}", last) }
      if relative.is_named { named.push("p{i}") }
    }

    if named.is_empty() { return }
    to = if joins_b { "b" } else { "empty" }
    owed_before = owed_to(admin, "a")
    listed = move(admin, named, to)

    var along = List<Text>()
    for i, relative in relatives {
      from = relative.household()
      here = relatives.filter(other => other.household() == from and not other.has_left())
      is_whole = from != to and not here.is_empty() and here.all(other => other.is_named)
      if is_whole and not relative.is_named { along.push("p{i}") }
      expect admin.get("/people/p{i}").text_at("household")
        == if is_whole or relative.is_named { to } else { from }

      is_alone = not joins_b and not relatives.any(other => other.is_in_b and other.is_named)
      if is_whole and is_alone { expect owed_to(admin, to) == owed_before }
    }

    expect listed == named + along
  })
}

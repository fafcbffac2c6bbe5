// Previewing, opening and closing a distribution.
import tasks
import server/scenarios
import ../main { with_server }
import ./camps { set_up_camp }
import ./requests { adjust_stock, open_through }

with scenarios

test "a preview shows the shortage, and refuses a slip in the year" {
  with_server(() => {
    admin = set_up_camp(4)
    preview = admin.get("/distributions/preview?through=2027-03-05")
    expect preview.json_at("groups.0.supplies.0")
      == `{"food":"rice","ration_grams":5000,"supplied_grams":4000}`
    expect preview.int_at("parcels") == 2 and preview.int_at("packages.rice") == 4
    expect admin.get("/distributions/preview?through=2028-03-05").text_at("error")
      == "too_far_ahead"
  })
}

test "a distribution sets its picking list's stock aside until it's closed" {
  with_server(() => {
    admin = set_up_camp(0)
    expect open_through(admin, "2027-03-05").text_at("error") == "nothing_to_distribute"
    _ = adjust_stock(admin, "rice", 6)
    expect open_through(admin, "2027-03-05").int_at("number") == 1
    expect open_through(admin, "2027-03-09").text_at("error") == "already_open"

    list = admin.get("/distributions/1/picking-list")
    expect list.json_at("total_packages") == `{"rice":5}` and list.int_at("parcels.size") == 2
    expect list.json_at("parcels.0.items") == `[{"food":"rice","package_grams":1000,"packages":3}]`
    expect adjust_stock(admin, "rice", -2).text_at("error") == "reserved"

    for _ in 0..2 {
      expect admin.post("/distributions/1/close", "").status() == 200
    }

    expect admin.get("/distributions/1/picking-list").text_at("parcels.0.status") == "lapsed"
    expect adjust_stock(admin, "rice", -2).int_at("in_stock") == 4
    expect open_through(admin, "2027-03-05").int_at("plan.packages.rice") == 4
    expect admin.get("/distributions").int_at("distributions.0.number") == 2
  })
}

test "of two managers who open a distribution at once, one succeeds" {
  with_server(() => {
    admin = set_up_camp(20)
    statuses =
      simulate(only: [], () => tasks.map_index(2, _ => open_through(admin, "2027-03-05").status()))
    expect statuses.sorted() == [201, 409]
    expect admin.get("/foods").int_at("foods.0.reserved") == 5
  })
}

test "a loss of stock while a distribution is planned never leaves it short" {
  with_server(() => {
    admin = set_up_camp(5)
    (opened, lost) = simulate(
      only: [],
      () => tasks.all(
        () => open_through(admin, "2027-03-05"),
        () => adjust_stock(admin, "rice", -1),
      ),
    )

    rice = admin.get("/foods")
    stock = (rice.int_at("foods.0.in_stock"), rice.int_at("foods.0.reserved"))
    match (opened.status(), lost.status()) {
      (201, 409) => expect stock == (5, 5)
      (201, 200) => expect stock == (4, 4)
      (409, 200) => expect stock == (4, 0) and opened.text_at("error") == "try_again"
      else => expect false
    }
  })
}

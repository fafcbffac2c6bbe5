// Hand-overs, and the receipts that show them.
import tasks
import server/scenarios { Reply, TestClient }
import ../main { with_server }
import ./camps { set_up_camp }
import ./replies { Stock, stock_of }
import ./requests { add_account, close, hand_over, log_in, move, open_through }

with scenarios

test "a receipt shows the dates covered, once its parcel is handed over" {
  with_server(() => {
    admin = set_up_camp(4)
    _ = admin.post("/departures", `{"people":["ann"],"last_day":"2027-02-28"}`)
    _ = admin.post("/returns", `{"people":["ann"],"household":"h-1","on":"2027-03-02"}`)
    _ = open_through(admin, "2027-03-05")
    expect admin.get("/distributions/1/receipts/h-1").status() == 404
    expect admin.get("/households/h-1/receipts").int_at("receipts.size") == 0

    given = hand_over(admin, 1, "h-1")
    _ = move(admin, ["bo"], "h-2")
    expect admin.get("/distributions/1/receipts/h-1").body == given.body
    expect admin.get("/households/h-1/receipts").json_at("receipts.0") == given.body
    expect admin.get("/distributions/1/receipts/h-1/print").body == """
      Receipt for household h-1
      Distribution 1, handed over on 2027-03-01

      Person  From        Through
      ann     2027-03-02  2027-03-05
      bo      2027-03-01  2027-03-05

      Food  Ration     Due  Carried in    Received  Carried on  Short
      rice  3000 g  2608 g         0 g  3 x 1000 g      -392 g  392 g

      "Due" is what the stock allowed. Grams that are carried on are added to
      your next parcel, or taken from it if they have a minus sign.

      """
  })
}

test "each picking list shows its own hand-overs, and receipts say who made them, latest first" {
  with_server(() => {
    admin = set_up_camp(20)
    id = add_account(admin, "di", "distributor")
    _ = open_through(admin, "2027-03-05")
    for household in ["h-1", "h-2"] { _ = hand_over(admin, 1, household) }
    close(admin, 1)
    _ = open_through(admin, "2027-03-09")
    _ = hand_over(log_in("di"), 2, "h-2")

    list = admin.get("/distributions/2/picking-list")
    expect list.int_at("parcels.size") == 2
    expect list.text_at("parcels.0.status") == "waiting"
    expect list.text_at("parcels.1.status") == "handed_over"

    receipts = admin.get("/households/h-2/receipts")
    expect receipts.int_at("receipts.size") == 2 and receipts.int_at("receipts.0.distribution") == 2
    expect receipts.text_at("receipts.0.handed_over_by") == id
  })
}

test "two desks, a registrar and a closing manager at once hand a parcel over at most once" {
  with_server(() => {
    admin = set_up_camp(20)
    _ = open_through(admin, "2027-03-05")
    (first, second, _, _) = simulate(
      only: [],
      () => tasks.all(
        () => hand_over(admin, 1, "h-1").status(),
        () => hand_over(admin, 1, "h-1").status(),
        () => move(admin, ["bo"], "h-2"),
        () => close(admin, 1),
      ),
    )

    is_given = first == 201 or second == 201
    expect [first, second].sorted() == if is_given { [201, 409] } else { [409, 409] }
    expect admin.get("/foods").int_at("foods.0.in_stock") == if is_given { 17 } else { 20 }

    // Bo's days are either covered, or are now owed to Cy's household.
    owed = admin.get("/households/h-2?through=2027-03-05").int_at("ration_grams.rice")
    expect owed == if is_given { 1600 } else { 3000 }
  })
}

fn distribute(client: TestClient) -> List<Reply> {
  opened = open_through(client.with_header("idempotency-key", "open"), "2027-03-05")
  [opened] + tasks.map_index(2, i => {
    hand_over(client.with_header("idempotency-key", "desk-{i}"), 1, "h-{i + 1}")
  })
}

// This runs many times, with a crash, a power loss, a full disk or a failed sync at each point.
test "whatever fails, a receipt is kept and a retry hands nothing out twice" {
  set_time_limit(120s)
  with_server(() => {
    admin = set_up_camp(20)
    replies = simulate(() => distribute(admin))
    for i in 1..=2 {
      if replies[i].end is :status(201) {
        expect admin.get("/distributions/1/receipts/h-{i}").body == replies[i].body
      }
    }

    expect distribute(admin).all(reply => reply.status() == 201)
    expect stock_of(admin) == Stock { in_stock: 15, reserved: 0 }
    expect admin.get("/people/cy").text_at("covered_through") == "2027-03-05"
    expect admin.get("/people/cy").int_at("carry_grams.rice") == -400
  })
}

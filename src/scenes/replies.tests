// What scenes read from the server, and the values that they compare it with.
import json
import server/scenarios { Reply, TestClient }
import ./requests { day, hand_over }

// The code of a refusal, which has to be a 409.
pub fn conflict(reply: Reply) -> Text {
  expect reply.status() == 409
  reply.text_at("error")
}

// What a receipt shows of one food. All but `packages` are in grams.
pub data Line {
  ration: Int,
  due: Int,
  carried_in: Int = 0,
  packages: Int,
  carried_on: Int = 0,
  short: Int = 0,
}

pub fn line_of(receipt: Reply, food: Str) -> Line {
  foods = List.filled_by(receipt.int_at("foods.size"), i => receipt.text_at("foods.{i}.food"))
  expect foods.is_sorted()
  at = foods.find(food) else panic("the receipt lists that food")
  Line {
    ration: receipt.int_at("foods.{at}.ration_grams"),
    due: receipt.int_at("foods.{at}.due_grams"),
    carried_in: receipt.int_at("foods.{at}.carried_in_grams"),
    packages: receipt.int_at("foods.{at}.packages"),
    carried_on: receipt.int_at("foods.{at}.carried_forward_grams"),
    short: receipt.int_at("foods.{at}.short_grams"),
  }
}

pub fn packages_of_rice(receipts: Map<Text, Reply>) -> List<Int> {
  receipts.map((_, receipt) => receipt.int_at("foods.0.packages"))
}

pub fn short_of_rice(receipts: Map<Text, Reply>) -> List<Int> {
  receipts.map((_, receipt) => receipt.int_at("foods.0.short_grams"))
}

// Runs of days, as a receipt shows them.
pub fn dates_of(runs: [(Int, Int)]) -> Text {
  shown = runs.map(
    ((first, last)) => json.object().put("first", day(first)).put("last", day(last)).finish()
  )
  "[{shown.join(",")}]"
}

// What a distribution's plan adds up to. `deferred` counts households, and `rice` packages.
pub data Totals { parcels: Int, deferred: Int, rice: Int }

pub fn totals(distribution: Reply) -> Totals {
  Totals {
    parcels: distribution.int_at("plan.parcels"),
    deferred: distribution.int_at("plan.deferred_households"),
    rice: distribution.int_at("plan.packages.rice"),
  }
}

// What a distribution's people are still short of, as JSON.
pub fn short_total(client: TestClient, number: Int) -> Text {
  client.get("/distributions/{number}").json_at("short_grams")
}

// In packages.
pub data Stock { in_stock: Int, reserved: Int }

// That of the first food by id.
pub fn stock_of(client: TestClient) -> Stock {
  shown = client.get("/foods")
  Stock { in_stock: shown.int_at("foods.0.in_stock"), reserved: shown.int_at("foods.0.reserved") }
}

pub fn shortfalls(client: TestClient, person: Str) -> Text {
  client.get("/people/{person}").json_at("shortfalls")
}

// The shortfalls of someone who lacks only rice, from distribution 1.
pub fn rice_short(grams: Int) -> Text {
  `[{"distribution":1,"grams":{"rice":N}}]`.replace("N", "{grams}")
}

data Carrier is json.Json { carry_grams: Map<Text, Int> }

pub fn carry_of(client: TestClient, person: Str, food: Str) -> Int {
  shown = json.decode<Carrier>(client.get("/people/{person}").body) catch _ { panic("they exist") }
  shown.carry_grams.get(food) else 0
}

// It has no parcel in distribution 1, and is still owed days 0 to 29.
pub fn expect_to_keep_days(client: TestClient, household: Str) {
  expect hand_over(client, 1, household).status() == 404
  expect client.get("/households/{household}?through={day(29)}").int_at("uncovered.0.days") == 30
}

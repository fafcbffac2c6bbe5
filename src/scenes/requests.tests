// The requests that scenes send. A helper that returns the reply leaves the scene to judge it, and
// any other expects its request to succeed. A day that is given as a number counts from today.
import json
import server/scenarios { anonymous, as_user, Reply, TestClient }
import ../days

// The date so many days from today.
pub fn day(offset: Int) -> Text { "{days.date(days.today(Clock.now()) + offset)}" }

// Staff

pub fn log_in(name: Str) -> TestClient {
  as_user(name)
    .with_login(anonymous().post("/login", "name={name}&password={name}+password", :form))
}

// Adds an account, and returns its id.
pub fn add_account(admin: TestClient, name: Str, role: Str) -> Text {
  body = json.object().put("name", name).put("password", "{name} password").put("role", role)
  admin.post("/staff", body.finish()).text_at("id")
}

pub fn hire(admin: TestClient, name: Str, role: Str) -> TestClient {
  _ = add_account(admin, name, role)
  log_in(name)
}

// Households and people

pub fn add_household(client: TestClient, id: Str, priority: Int) {
  body = json.object().put("id", id).put("priority", priority).finish()
  expect client.post("/households", body).status() == 201
}

pub fn set_priority(client: TestClient, household: Str, priority: Int) {
  body = json.object().put("priority", priority).finish()
  expect client.patch("/households/{household}", body).status() == 200
}

data Newcomer is json.Json { id: Text, born: Text }

// `people` has each one's id and date of birth.
pub fn arrive(client: TestClient, household: Str, on: Str, people: [(Str, Str)]) -> Reply {
  newcomers = people.map(((id, born)) => Newcomer { id, born })
  body = json.object().put("household", household).put("on", on).put("people", newcomers)
  client.post("/arrivals", body.finish())
}

// A household "a" of priority 1 gets the adults "a-0", "a-1" and so on.
pub fn add_family(client: TestClient, id: Str, size: Int, arrived: Int = 0) {
  add_household(client, id, 1)
  adults = List.filled_by(size, i => Newcomer { id: "{id}-{i}", born: "1990-01-01" })
  body = json.object().put("household", id).put("on", day(arrived)).put("people", adults)
  expect client.post("/arrivals", body.finish()).status() == 201
}

// The baby is born today.
pub fn record_birth(client: TestClient, id: Str, household: Str) {
  body = json.object().put("id", id).put("household", household).put("born", day(0))
  expect client.post("/births", body.finish()).status() == 201
}

data MovedPerson is json.Json { id: Text, household: Text }
data Moved is json.Json { people: List<MovedPerson> }

// Returns the ids in the reply, all of whom have to be in `to`.
pub fn move(client: TestClient, people: List<Text>, to: Str) -> List<Text> {
  reply = client.post("/moves", json.object().put("people", people).put("to", to).finish())
  expect reply.status() == 200
  moved = json.decode<Moved>(reply.body) catch _ { panic("the reply lists people") }
  expect moved.people.all(person => person.household == to)
  moved.people.map(person => person.id)
}

pub fn send_departure(client: TestClient, people: List<Text>, last_day: Int) -> Reply {
  body = json.object().put("people", people).put("last_day", day(last_day))
  client.post("/departures", body.finish())
}

pub fn depart(client: TestClient, person: Text, last_day: Int) {
  expect send_departure(client, [person], last_day).status() == 200
}

pub fn come_back(client: TestClient, person: Text, household: Str, on: Int) {
  people: List<Text> = [person]
  body = json.object().put("people", people).put("household", household).put("on", day(on))
  expect client.post("/returns", body.finish()).status() == 200
}

// Foods and rations

pub fn add_food(client: TestClient, id: Str, package_grams: Int, packages: Int) {
  body = json.object().put("package_grams", package_grams).finish()
  expect client.put("/foods/{id}", body).status() == 200
  expect adjust_stock(client, id, packages).status() == 200
}

pub fn adjust_stock(client: TestClient, id: Str, packages: Int) -> Reply {
  client.post("/foods/{id}/stock", json.object().put("packages", packages).finish())
}

data Substitute is json.Json { food: Text, grams_per_kg: Int }

// The `food` comes in packages of 1 kg.
pub fn put_substitute(client: TestClient, food: Str, substitute: Str, grams_per_kg: Int) -> Reply {
  substitutes: List<Substitute> = [Substitute { food: substitute, grams_per_kg }]
  body = json.object().put("package_grams", 1000).put("substitutes", substitutes)
  client.put("/foods/{food}", body.finish())
}

// Maize comes in packages of 500 g, and 1,250 g of it stand in for a kilogram of rice.
pub fn let_maize_replace_rice(client: TestClient, packages: Int) {
  add_food(client, "maize", 500, packages)
  expect put_substitute(client, "rice", "maize", 1250).status() == 200
}

pub data Band is json.Json { from_months: Int, grams: Map<Text, Int> }

// `daily` has each food and its grams.
pub fn band(from_months: Int, daily: [(Str, Int)]) -> Band {
  Band { from_months, grams: Map.of(daily, ((food, grams)) => (copy food, grams)) }
}

pub fn put_rations(client: TestClient, from: Str, bands: List<Band>) -> Reply {
  client.put("/rations/{from}", json.object().put("bands", bands).finish())
}

// Sets everyone's `daily` grams of each food, apart from children who have `under_five` instead.
pub fn set_rations(
  client: TestClient,
  daily: [(Str, Int)],
  under_five: [(Str, Int)] = [],
  from: Int = -90,
) {
  bands: List<Band> = if under_five.is_empty() {
    [band(0, daily)]
  } else {
    [band(0, under_five), band(60, daily)]
  }

  expect put_rations(client, day(from), bands).status() == 200
}

// Everyone's ration has also had `daily` grams of a second food.
pub fn add_to_ration(client: TestClient, food: Str, daily: Int, package_grams: Int, packages: Int) {
  add_food(client, food, package_grams, packages)
  set_rations(client, [("rice", 400), (food, daily)])
}

// Distributions

pub fn open_through(client: TestClient, through: Str) -> Reply {
  client.post("/distributions", json.object().put("through", through).finish())
}

pub fn top_up(client: TestClient, number: Int) -> Reply {
  client.post("/distributions", json.object().put("top_up_of", number).finish())
}

pub fn add_parcel(client: TestClient, number: Int, household: Str) -> Reply {
  client.post("/distributions/{number}/parcels", json.object().put("household", household).finish())
}

pub fn hand_over(client: TestClient, number: Int, household: Str) -> Reply {
  client.post(
    "/distributions/{number}/hand-overs",
    json.object().put("household", household).finish(),
  )
}

pub fn close(client: TestClient, number: Int) {
  expect client.post("/distributions/{number}/close", "").status() == 200
}

// Hands over these households' parcels, or else every one on the picking list, and closes the
// distribution. Returns the receipts by household, in the order of the hand-overs.
pub fn collect(
  client: TestClient,
  opened: Reply,
  households: List<Text>? = none,
) -> Map<Text, Reply> {
  number = opened.int_at("number")
  var receipts = Map<Text, Reply>()
  for id in (households else households_picked(client, number)) {
    receipts[id] = hand_over(client, number, id)
    expect receipts[id].status() == 201 and receipts[id].text_at("household") == id
  }

  close(client, number)
  receipts
}

fn households_picked(client: TestClient, number: Int) -> List<Text> {
  list = client.get("/distributions/{number}/picking-list")
  List.filled_by(list.int_at("parcels.size"), i => list.text_at("parcels.{i}.household"))
}

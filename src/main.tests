// A scene runs the real server on a simulated network, disk and clock, which starts on 2027-03-01.
// This file starts it, and has the scenes that try every route. The others are in scenes/, by
// subject.
import json
import server/access_test { Customer }
import server/request_search
import server/scenarios { anonymous, TestClient }
import server/two_worlds
import ./scenes/camps { set_up_camp }
import ./scenes/requests {
  add_account, add_household, arrive, hand_over, hire, log_in, open_through,
}

with scenarios

pub fn with_server(scene: fn()) {
  scenarios.run(main, settings: ["ADMIN_NAME=admin", "ADMIN_PASSWORD=admin password"], scene)
}

// Tests use a faster password hash, so the saved admin can't log in. The admin "next" can.
pub fn with_saved_data(saved: [(Str, [u8])], scene: fn()) {
  paths = saved.map(((name, _)) => "data/{name}")
  files = List.filled_by(paths.size, i => (paths[i][..], saved[i].1))
  scenarios.run(
    main,
    settings: ["ADMIN_NAME=next", "ADMIN_PASSWORD=next password"],
    files: files,
    scene,
  )
}

// The client still has the token that it was given.
fn hire_and_remove(admin: TestClient, name: Str, role: Str) -> TestClient {
  id = add_account(admin, name, role)
  former = log_in(name)
  expect admin.delete("/staff/{id}").status() == 204
  former
}

// Hires one person for each job, and sends each route a request that works. The next two tests
// find the routes by themselves.
fn set_up_team(name: Str) -> Customer {
  admin = log_in("admin")
  registrar = hire(admin, "{name}-registrar", "registrar")
  manager = hire(admin, "{name}-manager", "manager")
  distributor = hire(admin, "{name}-distributor", "distributor")
  leaver = hire_and_remove(admin, "{name}-leaver", "manager")
  former_admin = hire_and_remove(admin, "{name}-former", "admin")

  var number = ""
  for (client, method, path, body) in [
    (registrar, "POST", "/households", `{"id":"h-NAME","priority":1}`),
    (registrar, "POST", "/households", `{"id":"g-NAME","priority":2}`),
    (
      registrar,
      "POST",
      "/arrivals",
      `{"household":"h-NAME","on":"2027-02-20","people":[{"id":"p-NAME","born":"1990-05-01"},{"id":"q-NAME","born":"2020-05-01"}]}`,
    ),
    (registrar, "POST", "/births", `{"id":"b-NAME","household":"h-NAME","born":"2027-02-25"}`),
    (registrar, "POST", "/departures", `{"people":["p-NAME","q-NAME"],"last_day":"2027-02-22"}`),
    (
      registrar,
      "POST",
      "/returns",
      `{"people":["p-NAME","q-NAME"],"household":"h-NAME","on":"2027-02-27"}`,
    ),
    (registrar, "POST", "/moves", `{"people":["q-NAME"],"to":"g-NAME"}`),
    (registrar, "POST", "/births", `{"id":"c-NAME","household":"h-NAME","born":"2027-02-25"}`),
    (registrar, "PATCH", "/people/c-NAME", `{"born":"2027-02-24"}`),
    (registrar, "DELETE", "/people/c-NAME", ""),
    (manager, "PUT", "/foods/maize-NAME", `{"package_grams":500}`),
    (
      manager,
      "PUT",
      "/foods/rice-NAME",
      `{"package_grams":1000,"substitutes":[{"food":"maize-NAME","grams_per_kg":1100}]}`,
    ),
    (manager, "POST", "/foods/maize-NAME/stock", `{"packages":6}`),
    (manager, "POST", "/foods/rice-NAME/stock", `{"packages":8}`),
    (
      manager,
      "PUT",
      "/rations/2027-02-01",
      `{"bands":[{"from_months":0,"grams":{"rice-NAME":400,"maize-NAME":100}}]}`,
    ),
    (
      manager,
      "PUT",
      "/rations/2027-03-02",
      `{"bands":[{"from_months":0,"grams":{"rice-NAME":300}}]}`,
    ),
    (manager, "PUT", "/rations/2027-03-03", `{"bands":[{"from_months":0,"grams":{}}]}`),
    (manager, "DELETE", "/rations/2027-03-03", ""),
    (manager, "GET", "/distributions/preview?through=2027-03-02", ""),
    (manager, "POST", "/distributions", `{"through":"2027-03-02"}`),
    (registrar, "POST", "/households", `{"id":"late-NAME","priority":3}`),
    (registrar, "POST", "/births", `{"id":"d-NAME","household":"late-NAME","born":"2027-02-28"}`),
    (manager, "POST", "/foods/rice-NAME/stock", `{"packages":1}`),
    (manager, "POST", "/distributions/NUMBER/parcels", `{"household":"late-NAME"}`),
    (distributor, "GET", "/distributions/NUMBER/picking-list", ""),
    (distributor, "POST", "/distributions/NUMBER/hand-overs", `{"household":"h-NAME"}`),
    (distributor, "GET", "/distributions/NUMBER/receipts/h-NAME", ""),
    (distributor, "GET", "/distributions/NUMBER/receipts/h-NAME/print", ""),
    (manager, "POST", "/distributions/NUMBER/close", ""),
    (distributor, "GET", "/people/p-NAME", ""),
    (manager, "POST", "/distributions", `{"through":"2027-03-31"}`),
    (distributor, "POST", "/distributions/NUMBER/hand-overs", `{"household":"h-NAME"}`),
    (manager, "POST", "/distributions/NUMBER/close", ""),
    (manager, "POST", "/foods/rice-NAME/stock", `{"packages":3}`),
    (manager, "GET", "/distributions/preview?top_up_of=NUMBER", ""),
    (manager, "POST", "/distributions", `{"top_up_of":NUMBER}`),
    (distributor, "POST", "/distributions/NUMBER/hand-overs", `{"household":"h-NAME"}`),
    (manager, "POST", "/distributions/NUMBER/close", ""),
  ] {
    filled_path = path.replace("NAME", name).replace("NUMBER", number)
    reply = client.call(method, filled_path, body.replace("NAME", name).replace("NUMBER", number))
    expect reply.status() < 300
    if path == "/distributions" { number = "{reply.int_at("number")}" }
  }

  change = json.object().put("old_password", "{name}-spare password")
  _ = hire(admin, "{name}-spare", "distributor")
    .post("/password", change.put("new_password", "{name}-spare password").finish())

  own_account = "/login /logout /password"
  registering = "/households/* /people/* /arrivals /births /moves /departures /returns"
  planning = "/distributions /distributions/:number/parcels /distributions/:number/close"
  Customer {
    people: [admin, registrar, manager, distributor],
    refused: [
      (registrar, "/staff/*"),
      (manager, "/staff/*"),
      (distributor, "/staff/*"),
      (registrar, "POST PUT PATCH DELETE /* except {own_account} {registering}"),
      (manager, "POST PUT PATCH DELETE /* except {own_account} /foods/* /rations/* {planning}"),
      (
        distributor,
        "POST PUT PATCH DELETE /* except {own_account} /distributions/:number/hand-overs",
      ),
      (leaver, "/* except /login"),
      (former_admin, "/* except /login"),
    ],
  }
}

test "staff can do only their own job, and strangers can see nothing" {
  set_time_limit(5m)
  access_test.run(with_server, set_up_team, [:shared("/*")])
}

test "no reply to a stranger or to former staff depends on who is registered or fed" {
  set_time_limit(5m)
  two_worlds.run(with_server, worlds => {
    admin = set_up_camp(20)
    id = add_account(admin, "lee", "manager")
    former = log_in("lee")
    expect admin.delete("/staff/{id}").status() == 204
    _ = worlds.secretly(owner: admin, outsiders: [anonymous(), former], () => {
      add_household(admin, "h-3", 1)
      expect arrive(admin, "h-3", "2027-03-01", [("dee", "1985-01-01")]).status() == 201
      expect open_through(admin, "2027-03-05").status() == 201
      hand_over(admin, 1, "h-3")
    })

    for outsider in [anonymous(), former] {
      back = `{"people":["dee"],"household":"h-3","on":"2027-03-02"}`
      expect outsider.post("/returns", back).status() == 401
      expect outsider.post("/moves", `{"people":["dee"],"to":"h-3"}`).status() == 401
      expect outsider.delete("/rations/2027-03-01").status() == 401
    }
  })
}

test "no sequence of requests breaks a rule or panics" (seed: request_search.Seed) {
  set_time_limit(5m)
  request_search.run(with_server, seed, set_up_team)
}

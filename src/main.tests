// These tests run the real server on a simulated network, disk and clock, which starts on
// 2027-03-01.
import json
import server/access_test { Customer }
import server/request_search
import server/scenarios { TestClient, anonymous, as_user, kill, start }

with scenarios

fn with_server(scene: fn()) {
  scenarios.run(main, settings: ["ADMIN_NAME=admin", "ADMIN_PASSWORD=admin password"], scene)
}

fn log_in(name: Str) -> TestClient {
  as_user(name)
    .with_login(anonymous().post("/login", "name={name}&password={name}+password", :form))
}

// Adds an account, and returns its id.
fn add_account(admin: TestClient, name: Str, role: Str) -> Text {
  body = json.object().put("name", name).put("password", "{name} password").put("role", role)
  admin.post("/staff", body.finish()).text_at("id")
}

fn hire(admin: TestClient, name: Str, role: Str) -> TestClient {
  _ = add_account(admin, name, role)
  log_in(name)
}

test "an admin adds and removes staff, who can change their own passwords" {
  with_server(() => {
    admin = log_in("admin")
    id = add_account(admin, "rita", "registrar")
    first_session = log_in("rita")
    expect admin.get("/staff").int_at("staff.size") == 2

    change = `{"old_password":"rita password","new_password":"known only to rita"}`
    rita = as_user("rita").with_login(first_session.post("/password", change))
    expect first_session.post("/households", `{"id":"h-1","priority":1}`).status() == 401
    expect rita.post("/households", `{"id":"h-1","priority":1}`).status() == 201

    expect admin.delete("/staff/{id}").status() == 204
    expect rita.post("/households", `{"id":"h-2","priority":1}`).status() == 401
  })
}

test "a household is registered once, and survives a crash" {
  with_server(() => {
    admin = log_in("admin")
    household = `{"id":"h-1","priority":1}`
    expect anonymous().post("/households", household).status() == 401
    expect admin.post("/households", `{"id":"H 1","priority":1}`).status() == 400
    expect admin.post("/households", household).status() == 201

    kill()
    start([])
    expect admin.post("/households", household).text_at("error") == "id_taken"
  })
}

// Hires one person for each job, and sends each route a request that works. The next two tests
// find the routes by themselves.
fn set_up_team(name: Str) -> Customer {
  admin = log_in("admin")
  registrar = hire(admin, "{name}-registrar", "registrar")
  manager = hire(admin, "{name}-manager", "manager")
  distributor = hire(admin, "{name}-distributor", "distributor")
  leaver_id = add_account(admin, "{name}-leaver", "manager")
  leaver = log_in("{name}-leaver")
  expect admin.delete("/staff/{leaver_id}").status() == 204

  expect registrar.post("/households", `{"id":"h-NAME","priority":1}`.replace("NAME", name))
      .status()
    == 201

  change = json.object().put("old_password", "{name}-spare password")
  _ = hire(admin, "{name}-spare", "distributor")
    .post("/password", change.put("new_password", "{name}-spare password").finish())

  own_account = "/login /logout /password"
  Customer {
    people: [admin, registrar, manager, distributor],
    refused: [
      (registrar, "/staff/*"),
      (manager, "/staff/*"),
      (distributor, "/staff/*"),
      (manager, "POST PUT PATCH DELETE /* except {own_account}"),
      (distributor, "POST PUT PATCH DELETE /* except {own_account}"),
      (leaver, "/* except /login"),
    ],
  }
}

test "staff can do only their own job, and strangers can see nothing" {
  set_time_limit(5m)
  access_test.run(with_server, set_up_team, [:shared("/*")])
}

test "no sequence of requests breaks a rule or panics" (seed: request_search.Seed) {
  set_time_limit(5m)
  request_search.run(with_server, seed, set_up_team)
}

// These tests run the real server on a simulated network, disk and clock, which starts on
// 2027-03-01.
import server/scenarios { TestClient, anonymous, as_user, kill, start }

with scenarios

fn with_server(scene: fn()) {
  scenarios.run(main, settings: ["ADMIN_NAME=admin", "ADMIN_PASSWORD=admin password"], scene)
}

fn log_in(name: Str) -> TestClient {
  as_user(name)
    .with_login(anonymous().post("/login", "name={name}&password={name}+password", :form))
}

test "a household is registered once, and survives a crash" {
  with_server(() => {
    admin = log_in("admin")
    household = `{"id":"h-1","priority":1}`
    expect anonymous().post("/households", household).status() == 401
    expect admin.post("/households", `{"id":"H 1","priority":1}`).status() == 400
    expect admin.post("/households", household).status() == 201

    kill()
    start([])
    expect admin.post("/households", household).text_at("error") == "id_taken"
  })
}

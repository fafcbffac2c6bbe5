// Staff accounts: adding and removing them, and their passwords.
import json
import tasks
import server/scenarios { anonymous, as_user, kill, start, TestClient }
import ../access { Role }
import ../main { with_server }
import ./requests { add_account, hire, log_in }

with scenarios

test "an admin adds and removes staff, who can change their own passwords" {
  with_server(() => {
    admin = log_in("admin")
    id = add_account(admin, "rita", "registrar")
    first_session = log_in("rita")
    expect admin.get("/staff").int_at("staff.size") == 2

    change = `{"old_password":"rita password","new_password":"known only to rita"}`
    rita = as_user("rita").with_login(first_session.post("/password", change))
    expect first_session.post("/households", `{"id":"h-1","priority":1}`).status() == 401
    expect rita.post("/households", `{"id":"h-1","priority":1}`).status() == 201

    expect admin.delete("/staff/{id}").status() == 204
    expect rita.post("/households", `{"id":"h-2","priority":1}`).status() == 401
  })
}

fn can_log_in(name: Str) -> Bool {
  anonymous().post("/login", "name={name}&password={name}+password", :form).status() == 200
}

data Account is json.Json { id: Text, name: Text }
data Accounts is json.Json { staff: List<Account> }

fn staff(admin: TestClient) -> List<Account> {
  (json.decode<Accounts>(admin.get("/staff").body) catch _ {
    panic("an admin may list the staff")
  }).staff
}

test "an admin removes the one made at startup for good, but nobody removes themselves" {
  with_server(() => {
    first = log_in("admin")
    (second, manager) = (hire(first, "second", "admin"), hire(first, "manager", "manager"))
    ids = staff(first).map(account => account.id)
    for id in ids[..2] { expect manager.delete("/staff/{id}").status() == 403 }
    own = second.delete("/staff/{ids[1]}")
    expect own.status() == 409 and own.text_at("error") == "own_account"
    expect second.delete("/staff/{ids[0]}").status() == 204
    expect second.delete("/staff/{ids[0]}").status() == 404
    expect first.get("/staff").status() == 401 and not can_log_in("admin")

    kill()
    start([])
    expect first.get("/staff").status() == 401 and not can_log_in("admin")
    expect staff(second).map(account => account.name) == ["second", "manager"]
  })
}

test "of the only two admins who remove each other at once, one is left" {
  with_server(() => {
    first = log_in("admin")
    admins = [first, hire(first, "second", "admin")]
    accounts = staff(first)
    statuses = simulate(
      only: [],
      () => tasks.map_index(2, i => admins[i].delete("/staff/{accounts[1 - i].id}").status()),
    )

    expect statuses.count(status => status == 204) == 1
    left = accounts[statuses.find(204) else panic("one succeeded")]
    expect staff(log_in(left.name)) == [left]
  })
}

type Colleague = Int where 0 <= it <= 3
data Removal { by: Colleague, of: Colleague }

// Colleague 0 is the admin made at startup, and the others have these roles.
fn hire_colleagues(roles: [Role]) -> List<TestClient> {
  first = log_in("admin")
  [first] + List.filled_by(roles.size, i => hire(first, "colleague{i}", roles[i].name))
}

test "an admin can remove anyone else, who then has no way in" (
  roles: [Role; 3],
  removals: [Removal; 4],
) {
  set_time_limit(120s)
  with_server(() => {
    clients = hire_colleagues(roles)
    accounts = staff(clients[0])
    var removed = Set<Int>()
    for removal in removals {
      expected = if removed.has(removal.by) {
        401
      } else if removal.by > 0 and roles[removal.by - 1] != :admin {
        403
      } else if removal.by == removal.of {
        409
      } else if removed.has(removal.of) {
        404
      } else {
        204
      }

      expect clients[removal.by].delete("/staff/{accounts[removal.of].id}").status() == expected
      if expected == 204 { removed.add(removal.of) }
    }

    start([])
    for i, account in accounts {
      expect clients[i].get("/foods").status() == if removed.has(i) { 401 } else { 200 }
      expect can_log_in(account.name) == not removed.has(i)
    }
  })
}

test "whoever removes whom at the same time, an admin can still sign in" (removals: [Removal; 4]) {
  set_time_limit(120s)
  with_server(() => {
    admins = hire_colleagues([:admin, :admin, :admin])
    accounts = staff(admins[0])
    statuses = simulate(only: [], () => tasks.map_index(4, i => {
      admins[removals[i].by].delete("/staff/{accounts[removals[i].of].id}").status()
    }))

    removed = [0, 1, 2, 3].filter(i => statuses[i] == 204).map(i => accounts[removals[i].of])
    expect removed.is_empty() == removals.all(removal => removal.by == removal.of)
    left = accounts.filter(account => not removed.has(account))
    expect not left.is_empty()
    for account in left { expect staff(log_in(account.name)) == left }
  })
}

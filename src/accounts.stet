// Staff accounts. Nobody signs themselves up: an admin, who is the library's `Staff`, adds them.
import error
import json { Json }
import server/account { Password }
import server/http { Anyone, Created, NoLimit, Reply, Request, Response, SignedIn, Staff }
import server/members
import server/verbs { Verbs }
import ./access { Role }
import ./state { database }

pub fn add_routes(edit router: http.Router<Text>) {
  router.write("POST /logout", log_out)
  router.read("GET /staff", list)
  router.write("DELETE /staff/:id", remove)

  // These hash a password, so they get a longer time limit.
  router.with(members.slow, group => {
    group.write("POST /login", log_in)
    group.write("POST /password", change_password)
    group.write("POST /staff", add)
  })
}

// server/members limits the rate of these itself.
fn log_in(_: Anyone<NoLimit>, request: Request) -> Response {
  members.log_in_by_name(request, database)
}

fn log_out(caller: SignedIn<Text>, request: Request) -> Response {
  members.log_out(request, caller, database)
}

data PasswordChange is Json { old_password: Password, new_password: Password }

// This ends all of the caller's sessions, and the response has the token of a new one.
fn change_password(caller: SignedIn<Text>, request: Request, change: PasswordChange) -> Response {
  members.new_password(
    request,
    caller,
    change.old_password,
    change.new_password,
    database,
    (_, member) => member.to_response(),
  )
}

data NewAccount is Json { name: Text, password: Text, role: Role }
data Account is Json { id: Text, name: Text, role: Role }
data Accounts is Json { staff: List<Account> }

fn add(admin: Staff<Text>, request: Request, new: NewAccount) -> Response {
  password = members.hash_password(new.password, database)
  database.write(request, admin, (_, tx) => {
    member = members.add_account(edit tx, new.name, password, database)
    members.set_role(edit tx, member.id, new.role.number, members.as_staff(admin), database)
    Created(Account { id: member.id, name: member.name, role: new.role }).respond()
  })
}

fn list(_: Staff<Text>) -> Accounts {
  staff = database.members().list().items.map(member => {
    role = Role.of_number(member.role) else panic("every account is given a role as it's added")
    Account { id: member.id, name: member.name, role }
  })

  Accounts { staff }
}

// An admin is always left, namely the caller. If they have just been removed themselves, the store
// refuses their write.
fn remove(admin: Staff<Text>, request: Request, id: Str) -> Response {
  database.write(request, admin, (_, tx) => {
    if id == tx.user_id {
      fail error.conflict("another admin has to remove your account", code: "own_account")
    }

    // `as_staff` wouldn't cover another admin.
    members.remove_account(edit tx, id, members.allowed_by_app(), database)
    http.empty(204)
  })
}

// Who may do what. All staff work for one organization and may read its records, but the jobs are
// kept apart, so that whoever registers a household can't also hand out its food.
import error
import json { Json }
import server/http { SignedIn }
import server/verbs

// An account stores its role's `number`, so don't change those.
pub table Role | number: Int {
  distributor  | 1
  registrar    | 2
  manager      | 3
  admin        | 4
}

pub Role is Json

pub fn Role.of_number(number: Int) -> Role? { Role.all.first_where(role => role.number == number) }

// An admin may do any job, since they could make themselves an account for it anyway.
fn require_role(caller: SignedIn<Text>, role: Role) {
  claim succeeds == (caller.role == role.number or caller.role == Role.admin.number)

  if caller.role != role.number and caller.role != Role.admin.number {
    fail error.forbidden("only a {role} may do this", code: "wrong_role")
  }
}

pub check Registrar { pub caller: SignedIn<Text> }

pub Registrar is verbs.Caller<Text> {
  checks = ["registrar"]
  fn admit(take by: SignedIn<Text>, _given: (), edit _tx: verbs.NoDatabase) -> Registrar {
    require_role(by, :registrar)
    Registrar { caller: by }
  }
}

pub check Manager { pub caller: SignedIn<Text> }

pub Manager is verbs.Caller<Text> {
  checks = ["manager"]
  fn admit(take by: SignedIn<Text>, _given: (), edit _tx: verbs.NoDatabase) -> Manager {
    require_role(by, :manager)
    Manager { caller: by }
  }
}

pub check Distributor { pub caller: SignedIn<Text> }

pub Distributor is verbs.Caller<Text> {
  checks = ["distributor"]
  fn admit(take by: SignedIn<Text>, _given: (), edit _tx: verbs.NoDatabase) -> Distributor {
    require_role(by, :distributor)
    Distributor { caller: by }
  }
}

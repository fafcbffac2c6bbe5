// The routes for households.
import error
import json { Json }
import server/http { Created, Reply, Request, Response }
import server/verbs { Verbs }
import ./access { Registrar }
import ./ids { HouseholdId }
import ./state { database, Household, Priority }

pub fn add_routes(edit router: http.Router<Text>) { router.write("POST /households", register) }

data HouseholdSummary is Json { id: HouseholdId, priority: Priority }

fn register(by: Registrar, request: Request, new: HouseholdSummary) -> Response {
  database.write(request, by.caller, (state, _) => {
    if state.households.has(new.id) {
      fail error.conflict("a household already has that id", code: "id_taken")
    }

    state.households.insert(new.id, Household { priority: new.priority })
    Created(new).respond()
  })
}

// The routes for households.
import error
import json { Json }
import time { Date }
import server/http { Created, Reply, Request, Response, SignedIn }
import server/verbs { Verbs }
import ./access { Registrar }
import ./days
import ./entitlement { ShareView }
import ./ids { HouseholdId }
import ./paging { Paging }
import ./people { PersonView }
import ./scale { Amounts }
import ./state { database, Household, Priority }

pub fn add_routes(edit router: http.Router<Text>) {
  router.read("GET /households", list)
  router.read("GET /households/:id", show)
  router.write("POST /households", register)
  router.write("PATCH /households/:id", set_priority)
}

data HouseholdSummary is Json { id: HouseholdId, priority: Priority }

fn register(by: Registrar, request: Request, new: HouseholdSummary) -> Response {
  database.write(request, by.caller, (state, _) => {
    if state.households.has(new.id) {
      fail error.conflict("a household already has that id", code: "id_taken")
    }

    state.households.insert(new.id, Household { priority: new.priority })
    Created(new).respond()
  })
}

data NewPriority is Json { priority: Priority }

fn set_priority(by: Registrar, request: Request, id: HouseholdId, new: NewPriority) -> Response {
  database.write(request, by.caller, (state, _) => {
    is_found = state.households.update(id, household => { household.priority = new.priority })
    if not is_found { fail error.not_found() }
    http.json_of(200, HouseholdSummary { id, priority: new.priority })
  })
}

data HouseholdsView is Json { households: List<HouseholdSummary>, next: Text? }

fn list(_: SignedIn<Text>, request: Request, paging: Paging) -> HouseholdsView {
  database.read(request, state => {
    page = state.households.all().page(paging.from, paging.limit, (id, household) => {
      HouseholdSummary { id, priority: household.priority }
    })

    HouseholdsView { households: page.items, next: page.next }
  })
}

data Horizon is http.Query { through: Date? }

data HouseholdView is Json {
  id: Text,
  priority: Int,
  members: List<PersonView>,
  through: Date,
  uncovered: List<ShareView>,
  ration_grams: Amounts,
}

fn show(_: SignedIn<Text>, request: Request, id: Str, horizon: Horizon) -> HouseholdView {
  through = horizon.through else days.date(days.today(Clock.now()))
  database.read(request, state => {
    household = error.found(state.households.get(id))
    owed = entitlement.of_household(state, state.schedule(), id, through.day_number())
    HouseholdView {
      id,
      priority: household.priority,
      members: state.members(id).map(((person_id, person)) => people.view(person_id, person)),
      through,
      uncovered: owed.shares.map(share => share.view()),
      ration_grams: owed.rations,
    }
  })
}

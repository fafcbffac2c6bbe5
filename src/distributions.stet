// The routes with which managers plan distributions.
import error
import json { Json }
import time { Date }
import server/http { Created, Reply, Request, Response, SignedIn }
import server/verbs { Verbs }
import ./access { Manager }
import ./days { Day }
import ./distribution
import ./paging { Paging }
import ./plan { Plan, Summary }
import ./scale { Amounts }
import ./shortfall
import ./state { database, State }

pub fn add_routes(edit router: http.Router<Text>) {
  router.read("GET /distributions", list)
  router.read("GET /distributions/:number", show)
  router.write("POST /distributions/:number/close", close)

  // These go through every household.
  router.with(http.Options { cpu: 30s, memory: 2 << 30 }, group => {
    group.read("GET /distributions/preview", preview)
    group.write("POST /distributions", open)
  })
}

data DistributionView is Json {
  number: Int,
  top_up_of: Int?,
  through: Date,
  opened_at: Moment,
  is_open: Bool,
  handed_over: Int,
  short_grams: Amounts,
  plan: Summary,
}

fn view(state: State, number: Int) -> DistributionView {
  found = error.found(state.distributions.get(number))
  DistributionView {
    number,
    top_up_of: found.top_up_of,
    through: days.date(found.through),
    opened_at: found.opened_at,
    is_open: found.is_open,
    handed_over: state.parcels.count_by(it => it.distribution, number),
    short_grams: shortfall.total(state, number),
    plan: found.summary,
  }
}

fn show(_: SignedIn<Text>, request: Request, number: Int) -> DistributionView {
  database.read(request, state => view(state, number))
}

data DistributionsView is Json { distributions: List<DistributionView>, next: Text? }

fn list(_: SignedIn<Text>, request: Request, paging: Paging) -> DistributionsView {
  database.read(request, state => {
    latest_first = state.distributions.all().reversed()
    page = latest_first.page(paging.from, paging.limit, (number, _) => view(state, number))
    DistributionsView { distributions: page.items, next: page.next }
  })
}

data Horizon is http.Query { through: Date?, top_up_of: Int? }

fn preview(_: SignedIn<Text>, request: Request, horizon: Horizon) -> Summary {
  make_plan(request, horizon.through, horizon.top_up_of).summary
}

data NewDistribution is Json { through: Date?, top_up_of: Int? }

// The plan is made before the write, so that other writers don't wait for it.
fn open(by: Manager, request: Request, new: NewDistribution) -> Response {
  planned = make_plan(request, new.through, new.top_up_of)
  database.write(request, by.caller, (state, tx) => {
    number = distribution.open(edit state, planned, tx.now)
    Created(view(state, number)).respond()
  })
}

fn close(by: Manager, request: Request, number: Int) -> Response {
  database.write(request, by.caller, (state, _) => {
    distribution.close(edit state, number)
    http.json_of(200, view(state, number))
  })
}

fn make_plan(request: Request, through: Date?, top_up_of: Int?) -> Plan {
  today = days.today(Clock.now())
  match (through, top_up_of) {
    (some(last), none) => plan_days(request, last, today)
    (none, some(number)) => plan_top_up(request, number, today)
    else =>
      fail error.with_field(error.bad_request("give just one of this and top_up_of"), "through")
  }
}

fn plan_days(request: Request, through: Date, today: Day) -> Plan {
  // A slip in the year would spread today's stock over an extra year, and call it covered.
  is_near = through.day_number() - today < 365
  error.check(is_near, "a distribution must end less than a year from today", code: "too_far_ahead")
  database.read(request, state => plan.make(state, through.day_number(), today))
}

fn plan_top_up(request: Request, number: Int, today: Day) -> Plan {
  database.read(request, state => {
    original = error.found(state.distributions.get(number))
    if original.top_up_of is some(earlier) {
      fail error.conflict("that is a top-up, so name distribution {earlier}", code: "is_top_up")
    }

    plan.make(state, original.through, today, top_up_of: number)
  })
}

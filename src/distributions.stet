// The routes with which managers plan distributions.
import error
import time { Date }
import server/http { Request, SignedIn }
import server/verbs { Verbs }
import ./days { Day }
import ./plan { Summary }
import ./state { database }

pub fn add_routes(edit router: http.Router<Text>) {
  router.with(http.Options { cpu: 30s, memory: 2 << 30 }, group => {
    group.read("GET /distributions/preview", preview)
  })
}

data Horizon is http.Query { through: Date }

fn preview(_: SignedIn<Text>, request: Request, horizon: Horizon) -> Summary {
  through = last_day_to_cover(horizon.through, Clock.now())
  database.read(request, state => plan.make(state, through).summary)
}

// A slip in the year would otherwise spread today's stock over an extra year, and call it covered.
fn last_day_to_cover(through: Date, now: Moment) -> Day {
  is_near = through.day_number() - days.today(now) < 365
  error.check(is_near, "a distribution must end less than a year from today", code: "too_far_ahead")
  through.day_number()
}

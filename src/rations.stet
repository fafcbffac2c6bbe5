// The routes with which managers set daily rations.
import error
import json { Json }
import time { Date }
import server/http { Request, Response, SignedIn }
import server/verbs { Verbs }
import ./access { Manager }
import ./days
import ./scale { Band, Bands, Scale }
import ./state { database }

pub fn add_routes(edit router: http.Router<Text>) {
  router.read("GET /rations", list)
  router.write("PUT /rations/:from", set)
  router.write("DELETE /rations/:from", remove)
}

data ScaleView is Json { from: Date, bands: List<Band> }
data ScalesView is Json { rations: List<ScaleView> }

fn list(_: SignedIn<Text>, request: Request) -> ScalesView {
  database.read(request, state => ScalesView {
    rations: state.schedule()
      .map(((day, scale)) => ScaleView { from: days.date(day), bands: scale.bands }),
  })
}

data NewScale is Json { bands: Bands }

fn set(by: Manager, request: Request, from: Date, new: NewScale) -> Response {
  database.write(request, by.caller, (state, _) => {
    for at, band in new.bands {
      for food, _ in band.grams {
        if state.foods.has(food) { continue }
        unknown = error.bad_request("no food has that id", code: "no_such_food")
        fail error.with_field(unknown, "bands[{at}].grams.{food}")
      }
    }

    state.scales.put(from.day_number(), Scale { bands: new.bands })
    http.json_of(200, ScaleView { from, bands: new.bands })
  })
}

fn remove(by: Manager, request: Request, from: Date) -> Response {
  database.write(request, by.caller, (state, _) => {
    if not state.scales.has(from.day_number()) { fail error.not_found() }
    state.scales.remove(from.day_number())
    http.empty(204)
  })
}

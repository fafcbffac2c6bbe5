// Takes a large camp through distributions and top-ups on the built server, and kills it on the
// way. This starts in an empty folder, with the program's path in PROGRAM, a free port in PORT, and
// its address in URL.
import exec
import json { Json }
import settings
import tasks
import time { Date }
import web

const households = 10_000
const household_size = 5
const largest_household = 10_000

// With this many, the parcels take about 80 MB, as those of a million people with six foods do.
const many_foods = 150

data Session is Json { token: Text }
data Newcomer is Json { id: Text, born: Text }

data Line is Json {
  carried_in_grams: Int,
  packages: Int,
  carried_forward_grams: Int,
  short_grams: Int,
}

data Receipt is Json { foods: List<Line> }
data Food is Json { in_stock: Int, reserved: Int }
data Foods is Json { foods: List<Food> }
data Band is Json { from_months: Int, grams: Map<Text, Int> }

// Starts the server, and waits until it says that it's ready.
fn start() -> exec.Child {
  program = settings.program("PROGRAM") else panic("PROGRAM isn't set")
  options = exec.Start {
    output: :pipe,
    error: :discard,
    env: [
      exec.Variable { name: "ADMIN_NAME", value: "admin" },
      exec.Variable { name: "ADMIN_PASSWORD", value: "a long password" },
    ],
    overrides: exec.any_environment(),
  }

  :started(server) = exec.start(program, options) else panic("the server didn't start")
  if Exec.stream(server, :output)?.next() is none { panic("the server didn't start") }
  server
}

fn send(api: web.Client, method: Str, path: Url, body: Str) {
  _ = api.request(path, web.Request { method, body: :bytes("application/json", body) })
}

fn register(api: web.Client, number: Int, size: Int, today: Date) {
  id = "h{number}"
  send(api, "POST", "/households", json.object().put("id", id).put("priority", 1).finish())
  people = List.filled_by(size, i => Newcomer { id: "{number}-{i}", born: "1990-01-01" })
  arrival = json.object().put("household", id).put("on", "{today}").put("people", people)
  send(api, "POST", "/arrivals", arrival.finish())
}

data Member is Json { household: Text }
data Members is Json { people: List<Member> }

fn move_body(people: List<Text>, to: Str) -> Text {
  json.object().put("people", people).put("to", to).finish()
}

fn refuse_move(api: web.Client, people: List<Text>, to: Str) {
  request = web.Request {
    method: "POST",
    body: :bytes("application/json", move_body(people, to).bytes),
  }

  :response(reply) = api.send("/moves", request) else panic("a move got no reply")
  no_room = `{"error":"conflict","message":"A household can't have over 10,000 members."}`
  if reply.status != 409 or reply.body != no_room.bytes { panic("an overfull move wasn't refused") }
}

// All but one of each of these full households have left. That one takes them along if there's
// room.
fn move_full_households(api: web.Client, today: Date) {
  numbers = [households, households + 1]
  for number in numbers {
    register(api, number, largest_household, today)
    leavers = List.filled_by(largest_household - 1, i => "{number}-{i + 1}")
    departure = json.object().put("people", leavers).put("last_day", "{today}")
    send(api, "POST", "/departures", departure.finish())
  }

  send(api, "POST", "/households", `{"id":"empty","priority":1}`)
  last_here = numbers.map(number => "{number}-0")
  refuse_move(api, last_here, "empty")
  refuse_move(api, [last_here[0], "1-0"], "empty")
  moved = api.post_json<Members>("/moves", move_body([last_here[0]], "empty")).people
  if moved.count(member => member.household == "empty") != largest_household {
    panic("a move left someone behind")
  }
}

fn set_rations_of_many_foods(api: web.Client, from: Date) {
  ids = List.filled_by(many_foods, i => i.zero_pad(40))
  for id in ids {
    send(api, "PUT", "/foods/{id}", `{"package_grams":100}`)
    send(api, "POST", "/foods/{id}/stock", `{"packages":100000}`)
  }

  bands: List<Band> = [Band { from_months: 0, grams: Map.of(ids, id => (id, 100)) }]
  send(api, "PUT", "/rations/{from.text()}", json.object().put("bands", bands).finish())
}

data Distribution is Json { number: Int, short_grams: Map<Text, Int> }

fn open_top_up(api: web.Client, original: Int) -> Int {
  body = json.object().put("top_up_of", original).finish()
  api.post_json<Distribution>("/distributions", body).number
}

// The rice that distribution 1 lacked arrives.
fn top_up_everyone(api: web.Client, short_grams: Int) {
  if api.get_json<Distribution>("/distributions/1").short_grams["rice"] != short_grams {
    panic("the total shortfall doesn't match the receipts")
  }

  send(api, "POST", "/foods/rice/stock", `{"packages":500000}`)
  number = open_top_up(api, 1)
  lines = tasks.map_index(households, 32, household => {
    collection = json.object().put("household", "h{household}").finish()
    api.post_json<Receipt>("/distributions/{number}/hand-overs", collection).foods[0]
  })

  send(api, "POST", "/distributions/{number}/close", "")
  if lines.sum(line => line.packages * 1000 + line.carried_forward_grams - line.carried_in_grams)
        != short_grams
      or not api.get_json<Distribution>("/distributions/1").short_grams.is_empty() {
    panic("the top-up didn't make up just the shortfall")
  }
}

// It's left short of each of the many foods, which is the most that a hand-over has to record.
fn top_up_largest_household(api: web.Client, through: Date) {
  body = json.object().put("through", "{through}").finish()
  original = api.post_json<Distribution>("/distributions", body).number
  send(api, "POST", "/distributions/{original}/hand-overs", `{"household":"h0"}`)
  closed = api.post_json<Distribution>("/distributions/{original}/close", `{}`)
  if closed.short_grams.size != many_foods { panic("a shortfall was lost") }

  number = open_top_up(api, original)
  send(api, "POST", "/distributions/{number}/hand-overs", `{"household":"h0"}`)
  send(api, "POST", "/distributions/{number}/close", "")
  if not api.get_json<Distribution>("/distributions/{original}").short_grams.is_empty() {
    panic("a shortfall wasn't made up")
  }
}

// The largest household arrives after a distribution of the many foods has opened.
fn add_largest_household(api: web.Client, through: Date) {
  for i in 0..many_foods {
    send(api, "POST", "/foods/{i.zero_pad(40)}/stock", `{"packages":1000000}`)
  }

  body = json.object().put("through", "{through}").finish()
  number = api.post_json<Distribution>("/distributions", body).number
  register(api, households + 2, largest_household, time.date(Clock.now()))

  late = json.object().put("household", "h{households + 2}").finish()
  send(api, "POST", "/distributions/{number}/parcels", late)
  receipt = api.post_json<Receipt>("/distributions/{number}/hand-overs", late)
  if receipt.foods[..many_foods].any(line => line.packages != largest_household) {
    panic("a late parcel lacks a day's ration")
  }
}

fn main() {
  url = settings.url("URL") else panic("URL isn't set")

  // The server allows its largest changes this long.
  var api = web.Client { site: web.site(url), timeout: 30s }, server = start()
  session = api.post_json<Session>("/login", `{"name":"admin","password":"a long password"}`)
  api.auth = web.bearer_from_secret(copy session.token, url)

  today = time.date(Clock.now())
  send(api, "PUT", "/foods/rice", `{"package_grams":1000}`)
  send(api, "POST", "/foods/rice/stock", `{"packages":500000}`)
  send(api, "PUT", "/rations/{today.text()}", `{"bands":[{"from_months":0,"grams":{"rice":415}}]}`)
  _ = tasks.map_index(households, 32, number => {
    register(api, number, if number == 0 { largest_household } else { household_size }, today)
  })

  refuse_move(api, ["1-0"], "h0")

  // Thirty days need more than the stock, so every gram of it is due to someone.
  through = today.plus_days(29) else panic("that's a date")
  send(api, "POST", "/distributions", json.object().put("through", "{through}").finish())
  lines = tasks.map_index(households, 32, number => {
    collection = json.object().put("household", "h{number}").finish()
    api.post_json<Receipt>("/distributions/1/hand-overs", collection).foods[0]
  })

  _ = exec.stop(server, :kill, 0s)
  server = start()

  given = lines.sum(line => line.packages)
  due = given * 1000 + lines.sum(line => line.carried_forward_grams)
  if not (500_000_000 - households < due <= 500_000_000) { panic("{due} g were due") }
  if api.get_json<Foods>("/foods").foods != [Food { in_stock: 500_000 - given, reserved: 0 }] {
    panic("the stock doesn't match the receipts")
  }

  if api.get_json<Receipt>("/distributions/1/receipts/h0").foods != [lines[0]] {
    panic("a receipt changed")
  }

  // A distribution is saved in one change, however large it is.
  next_day = through.plus_days(1) else panic("that's a date")
  send(api, "POST", "/distributions/1/close", "")
  set_rations_of_many_foods(api, next_day)
  send(api, "POST", "/distributions", json.object().put("through", "{next_day}").finish())

  _ = exec.stop(server, :kill, 0s)
  server = start()

  receipt = api.post_json<Receipt>("/distributions/2/hand-overs", `{"household":"h9999"}`)
  if receipt.foods[..many_foods].any(line => line.packages != household_size) {
    panic("a parcel of a large distribution was lost in part")
  }

  send(api, "POST", "/distributions/2/close", "")
  top_up_everyone(api, lines.sum(line => line.short_grams))
  top_up_largest_household(api, next_day.plus_days(1) else panic("that's a date"))
  add_largest_household(api, next_day)

  move_full_households(api, today)
  if exec.stop(server, :term, 10s) is not :exited(0) { panic("the server didn't stop cleanly") }
}

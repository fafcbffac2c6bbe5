// Registering households and people, correcting their records and removing them.
import tasks
import server/scenarios { anonymous, kill, start }
import ../main { with_server }
import ./camps { set_up_camp }
import ./requests { add_household, arrive, close, hand_over, hire, log_in, move, open_through }

with scenarios

test "a household is registered once, and survives a crash" {
  with_server(() => {
    admin = log_in("admin")
    household = `{"id":"h-1","priority":1}`
    expect anonymous().post("/households", household).status() == 401
    expect admin.post("/households", `{"id":"H 1","priority":1}`).status() == 400
    expect admin.post("/households", household).status() == 201

    kill()
    start([])
    expect admin.post("/households", household).text_at("error") == "id_taken"
  })
}

test "households are listed a page at a time, with their latest priority" {
  with_server(() => {
    admin = set_up_camp(0)
    expect admin.patch("/households/h-2", `{"priority":3}`).status() == 200
    next = admin.get("/households?limit=1").text_at("next")
    expect admin.get("/households?from={next}").body == `{"households":[{"id":"h-2","priority":3}]}`
  })
}

test "a registrar records arrivals, births, moves, departures and returns" {
  with_server(() => {
    rita = hire(log_in("admin"), "rita", "registrar")
    for id in ["h-1", "h-2"] { add_household(rita, id, 1) }
    expect arrive(rita, "h-1", "2027-02-01", [("ann", "1990-01-01")]).status() == 201
    expect rita.post("/births", `{"id":"bo","household":"h-1","born":"2027-02-10"}`).status() == 201
    expect rita.post("/moves", `{"people":["ann","bo"],"to":"h-2"}`).status() == 200
    expect rita.post("/departures", `{"people":["bo"],"last_day":"2027-02-15"}`).status() == 200
    back = `{"people":["bo"],"household":"h-1","on":"2027-02-20"}`
    expect rita.post("/returns", back.replace("02-20", "03-03")).text_at("error") == "in_the_future"
    expect rita.post("/returns", back).status() == 200

    bo = rita.get("/people/bo")
    expect bo.text_at("household") == "h-1"
    expect bo.json_at("stays")
      == `[{"arrived":"2027-02-10","last_day":"2027-02-15"},{"arrived":"2027-02-20"}]`
    expect bo.json_at("moves")
      == `[{"on":"2027-03-01","from":"h-1"},{"on":"2027-03-01","from":"h-2"}]`
  })
}

test "a record with one mistake saves nothing" {
  with_server(() => {
    admin = log_in("admin")
    for id in ["h-1", "h-2"] { add_household(admin, id, 1) }
    ann = ("ann", "1990-01-01")
    bo = ("bo", "2027-02-02")
    expect arrive(admin, "h-1", "2027-02-01", [ann, bo]).text_at("error") == "before_birth"
    expect arrive(admin, "h-1", "2027-02-01", [ann, ann]).text_at("error") == "id_taken"
    expect arrive(admin, "h-9", "2027-02-01", [ann]).text_at("error") == "no_such_household"
    expect arrive(admin, "h-1", "2027-03-03", [ann]).text_at("error") == "in_the_future"
    expect admin.get("/people/ann").status() == 404

    expect arrive(admin, "h-1", "2027-03-02", [ann]).status() == 201
    expect arrive(admin, "h-2", "2027-03-02", [ann]).text_at("error") == "id_taken"
    refused = admin.post("/moves", `{"people":["ann","bo"],"to":"h-2"}`)
    expect refused.text_at("error") == "no_such_person" and refused.text_at("field") == "people[1]"
    expect admin.get("/people/ann").text_at("household") == "h-1"
  })
}

test "a corrected date of birth changes the ration" {
  with_server(() => {
    admin = set_up_camp(0)
    expect admin.patch("/people/bo", `{"born":"2026-01-02"}`).text_at("error") == "before_birth"
    expect admin.patch("/people/bo", `{"born":"2021-03-04"}`).status() == 200
    expect admin.get("/households/h-1").int_at("ration_grams.rice") == 800
  })
}

test "a corrected date of birth doesn't move a newborn's first day" {
  with_server(() => {
    admin = set_up_camp(0)
    _ = admin.post("/births", `{"id":"di","household":"h-1","born":"2027-02-20"}`)
    expect admin.patch("/people/di", `{"born":"2027-02-21"}`).text_at("error") == "before_birth"
    earlier = admin.patch("/people/di", `{"born":"2027-02-10"}`)
    expect earlier.text_at("stays.0.arrived") == "2027-02-20"
  })
}

test "only someone who is in no parcel can be removed" {
  with_server(() => {
    admin = set_up_camp(20)
    _ = open_through(admin, "2027-03-05")
    _ = move(admin, ["cy"], "h-1")
    expect admin.delete("/people/cy").text_at("error") == "in_a_parcel"
    _ = hand_over(admin, 1, "h-1")
    close(admin, 1)
    expect admin.delete("/people/ann").text_at("error") == "in_a_parcel"
    expect admin.delete("/people/cy").status() == 204
    expect admin.get("/households/h-1").int_at("members.size") == 2
  })
}

test "someone who is removed while a distribution is planned is in none of its parcels" {
  with_server(() => {
    admin = set_up_camp(20)
    (opened, removed) = simulate(
      only: [],
      () => tasks.all(() => open_through(admin, "2027-03-05"), () => admin.delete("/people/bo")),
    )

    if opened.status() != 201 {
      expect opened.text_at("error") == "try_again"
      _ = open_through(admin, "2027-03-05")
    }

    expect hand_over(admin, 1, "h-1").int_at("covered.size")
      == if removed.status() == 204 { 1 } else { 2 }
  })
}
